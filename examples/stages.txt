chutes 3

[species]
Cod    | H&G | 66,7%
Saithe | H&G | 75%

[orders]
A-1 | Aveiro | Cod    | H&G | 1-2 kg  | 1 | 10 t
A-2 | Aveiro | Cod    | H&G | 2+ kg   | 1 | 24,5 t
S-3 | Klipp  | Saithe | H&G | 1,5+ kg | 2 | 12000 kg

[mix winter]
catch 100 t
Cod    | 1-6 kg | 70%
Saithe | 1-5 kg | 25%
