# Edith's granddaughter Ann calls her at the care home.
0-4 Ann: Hello Gran! How are you feeling?\n
6-15 Edith: Much beter\b\bter, thank you dear.\n
13-21 Ann: Good! Ben and I will visit on Monday\b\b\b\b\b\bSunday at 3.\n
23-32 Edith: Lovely. Please bring my blue cardigan.\n
33-36 Ann: Will do ❤️\n
