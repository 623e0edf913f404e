’:¸¦±"oyA9·,€ƒ»T–N¼~…	ÛEâ¨&ö/Hg2È“