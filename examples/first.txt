# The count includes the chute for leftovers, which is the last one.
chutes 3

[species]
# species | trim | yield, with a line for each trim, or a species alone if nobody orders it
Cod | H&G | 66,7%
Redfish

[orders]
# order | buyer | species | trim | trimmed band | priority, where 1 is the most urgent
A-1 | Aveiro Bacalhau | Cod | H&G | 1-2,5 kg    | 1
B-2 | Humber Frozen   | Cod | H&G | 2+ kg       | 2
C-3 | Baltic Foods    | Cod | H&G | 1200-1500 g | 3

[mix winter]
# species | whole weights | share of the catch, with as many lines for a species as you like
Cod     | 1-4 kg   | 60%
Cod     | 4-9 kg   | 30%
Redfish | 0,5-2 kg | 10%
