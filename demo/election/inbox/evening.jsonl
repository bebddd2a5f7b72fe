{"from":"+233240000001","sent":"2024-12-07T18:01:00Z","text":"GA01 ADO 120 BOA 98 REJ 3 TOTAL 221"}
{"from":"+233240000002","sent":"2024-12-07T18:02:00Z","text":"GA01 ADO 98 BOA 120 REJ 3 TOTAL 221"}
{"from":"+233240000003","sent":"2024-12-07T18:02:30Z","text":"GA02 ADO 15O BOA 140 REJ 2 TOTAL 292"}
{"from":"+233240000004","sent":"2024-12-07T18:04:00Z","text":"as01 2/2 rej 5, total 505"}
{"from":"+233240000004","sent":"2024-12-07T18:03:00Z","text":"as01 1/2 ado 300, boa 200"}
{"from":"+233240000005","sent":"2024-12-07T18:05:00Z","text":"NR01 ADO 61 BOA 170 REJ 4 TOTAL 253"}
