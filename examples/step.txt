chutes 2
step 50 g

[species]
Cod    | round | 100%
Saithe | H&G   | 74%

[orders]
A | Aveiro | Cod    | round | 1010-1090 g | 1
B | Humber | Cod    | round | 2960+ g     | 1
S | Klipp  | Saithe | H&G   | 0,5-1,2 kg  | 2

[mix bank]
Cod    | 1-3 kg     | 60%
Saithe | 0,5-4,5 kg | 40%
