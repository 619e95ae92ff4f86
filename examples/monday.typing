# Ann changes her question after Edith has answered it.
0-3 Ann: Come on Monday?\n
5-7 Edith: Yes\n
9-12.4 Ann: \b\b\b\b\b\b\b\bFriday?\n
15-17 Edith: Oh\n
