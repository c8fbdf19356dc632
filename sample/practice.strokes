PRABGS TKEUBGT -GS TP-PL
STKPWHR WHA TK U TKO OPB PHOPB KW-PL
-FRPBLGTS EU KAER -D -T KRAEUT -S TO -T SHED SKP STOP -D TO SHOE PHEU KAT A HROG TP-PL
STKPWHR TK SHE HRAOEUBG T KW-PL
-FRPBLGTS SHE WAS HOEP -G TPOR TKEURB * TPEURB TP-PL
SHE HREFT A PHARBG OPB -T PWOBGS -S SKP UPB SEUP -D PHEU PWAG TP-PL
STKPWHR WAS -T KRAEUT TPH -T KAT A HROG KW-PL
-FRPBLGTS KWRE KW-BG PHR PHARBG WEB PW* ORD -D 12 TPR -T KAT A HROG * * * PWAOBG TP-PL
STKPWHR WAS T PHEU TKOG KW-PL
