{
"-D": "{^ed}",
"-FRPBLGTS": "{^\n^}A.{-|}",
"-G": "{^ing}",
"-GS": "{^ion}",
"-PB": "{^en}",
"-S": "{^s}",
"-T": "the",
"12": "12",
"A": "a",
"A/HROG": "analog",
"EU": "I",
"HOEP": "hope",
"HRAOEUBG": "like",
"HREFT": "left",
"HROG": "log",
"HROG/PWAOBG": "logbook",
"KAER": "carry",
"KAT": "cat",
"KAT/A/HROG": "catalog",
"KPA": "{-|}",
"KW-BG": "{,}",
"KW-PL": "{?}",
"KWRE": "yes",
"OPB": "on",
"ORD": "order",
"PHARBG": "mark",
"PHEU": "my",
"PHOPB": "Monday",
"PHR": "Mr.{-|}",
"PRABGS": "practice",
"PW*": "{&b}",
"PWAG": "bag",
"PWAOBG": "book",
"PWOBGS": "box",
"PWUT": "but",
"S": "is",
"SAOE": "see",
"SEUP": "zip",
"SHE": "she",
"SHED": "shed",
"SHOE": "show",
"SKP": "and",
"STKPWHR": "{^\n^}Q.{-|}",
"STOP": "stop",
"T": "it",
"TK": "did",
"TKEUBGT": "dictate",
"TKEURB": "dish",
"TKO": "do",
"TO": "to",
"TP-PL": "{.}",
"TPEURB": "fish",
"TPH": "in",
"TPHOT": "not",
"TPOR": "for",
"TPR": "from",
"U": "you",
"UPB": "{un^}",
"WAS": "was",
"WEB": "web",
"WHA": "what"
}
