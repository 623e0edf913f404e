4-jo¼–…íj|àÙ‚	Áè­³KHurëæ†T–a9Ø