# The count includes the chute for leftovers.
chutes 6

[species]
# species | trim | yield
Cod     | H&G | 66,7%
Haddock | H&G | 71,4%
Saithe  | H&G | 74%
Redfish

[orders]
# order | buyer | species | trim | trimmed band | priority
A-101 | Aveiro Bacalhau | Cod     | H&G | 2,5+ kg    | 1
A-102 | Aveiro Bacalhau | Cod     | H&G | 1-2,5 kg   | 1
B-201 | Humber Frozen   | Haddock | H&G | 800-2000 g | 2
C-301 | Ålesund Klipp   | Cod     | H&G | 4+ kg      | 2
C-302 | Ålesund Klipp   | Saithe  | H&G | 1+ kg      | 3
D-401 | Baltic Foods    | Cod     | H&G | 1-1,5 kg   | 3
D-402 | Baltic Foods    | Haddock | H&G | 300-800 g  | 3

[mix winter]
# species | whole weights | share of the catch
Cod     | 1-4 kg   | 45%
Cod     | 4-9 kg   | 30%
Haddock | 0,8-3 kg | 15%
Saithe  | 1-4 kg   | 5%
Redfish | 0,5-2 kg | 3%

[mix summer]
Cod     | 1-5 kg     | 25%
Haddock | 0,5-2,5 kg | 30%
Saithe  | 1-5 kg     | 45%
