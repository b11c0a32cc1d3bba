word,reason
,"The word's circumflex, the to bach, is missing."
