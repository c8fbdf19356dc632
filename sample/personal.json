{
"PHARBG": "Mark",
"WEB/PW*": "Webb"
}
