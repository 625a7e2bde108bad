BBBDDDEEDDEEEEDDBBBBBDDDEEEDDBBBBBDDAAADDCCDDDEEEEEDDDEEEEEDDCCDDBBBBBDDCCCCCDDDEEEEEDDDEEEDDDAAAADDCCDDCCCCDDAAAAADDDAAAADDEEEDDCCCCCDDDAADDEEEEDDDBBDDDAADDAAADDDCCCCDDAAAADDDCCCDDDEEEEEDDDAAAADDDBBBBDDDCCCCDDDAAAAADDDAAAAADDAAAADDDCCCCDDDEEDDAAAADDDEEEEDDDBBBBDDCCCCDDDCCCCCDDAAADDDBBBBDDCCCDDDAADDDCCCDDDBBDDDBBBBBDDDBBDDBBBBDDCCCCDDCCCDDDCCCCDDDCCCCCDDDEEEEEDDE
AAAAADDDBBDDDCCCCDDAAAADDBBDDBBBBBDDAAAAADDBBBBDDAAAAADDAAAADDCCCCCDDCCCDDAADDBBBBDDAAAAADDDAAAADDCCCCCDDEEEEDDAAADDAADDEEDDEEEEDDCCDDDEEEEEDDDCCCCDDCCCCCDDBBDDDAAADDCCCCCDDDAAAAADDCCCCCDDDEEEEEDDDAAADDCCDDDBBBBBDDAAAADDDCCDDDAAAAADDCCDDEEEDDEEDDAAAAADDAAAADDAADDDCCCCDDAAADDAADDDBBDDBBBDDDEEEEDDDEEEEDDDAAAAADDEEEDDDEEEDDDBBBDDEEEEEDDDBBBDDDBBBDDDBBBBDDDCCCDDDAAAA
EEEDDCCCDDDEEEDDDEEEDDDAAAAADDEEDDDBBBDDBBBBDDBBBBDDBBDDDBBDDDBBBBBDDAADDCCCCDDCCCCCDDDAADDDCCCCCDDDEEDDEEEEEDDCCDDDAAAAADDEEEEDDCCCCDDDCCCCDDCCDDDCCDDDBBBDDCCCCCDDAAADDDEEEEDDEEEEEDDDBBDDBBBBBDDDAAAADDDEEDDAAAAADDDBBBBDDDEEEEEDDCCCCCDDBBBBDDAADDBBBBBDDDBBBDDDBBBDDBBBBDDDCCDDDEEEEEDDDCCCCCDDDEEDDAADDEEEDDDBBBDDAAAAADDCCCDDEEDDAAAADDAAAAADDCCCCDDDCCCDDAADDDBBDDEEE
CCDDEEDDBBBBBDDDEEDDDBBBBBDDDAAAAADDDEEEEEDDEEDDDCCCCDDDCCCCCDDAAADDDCCCDDDBBBDDAAADDDBBDDAAADDDEEEDDAAAAADDDCCCCCDDAAADDDAAAAADDDAAADDAAAAADDDBBBDDDAAAADDAAAADDDEEEEDDDBBBBDDCCCCDDDAADDDAADDAADDBBDDDAAADDDBBBBBDDDEEEEDDEEEEDDDAAAADDEEDDDCCCCCDDEEEEDDCCCCCDDDBBBBBDDDCCCCDDEEEEEDDBBBDDEEDDCCCDDAAAAADDDCCCCDDAAADDDAAAADDDAAAAADDBBBDDBBBDDAAADDDBBBDDDCCCDDDBBDDAADDB
AAAAADDDBBDDDCCCCCDDDAAAADDDEEEDDAAAAADDDAAAADDDBBBBBDDCCCCCDDBBBDDDAAAADDEEEEEDDCCCDDDBBBDDEEEEEDDDBBBBBDDDEEEEEDDCCDDAADDCCDDDAAADDCCCCCDDDAAAADDDBBBBDDAAAAADDDEEEEEDDBBBDDDCCCCCDDDBBBBBDDDEEEEEDDCCCCDDDAAAAADDDCCCCDDAADDBBDDAADDEEEEDDDAAAAADDBBDDDEEEEDDAAAAADDDCCCDDDEEEEDDDAADDDAAADDBBBBBDDDBBBBDDBBDDEEDDDEEEEEDDDBBBBDDAAADDEEEEDDDEEEEDDDEEEEDDCCCDDEEEEEDDEEEE
CCDDDBBBBDDDAAAAADDCCDDDEEEDDDCCCDDDEEEEDDCCCDDCCCCDDDCCDDEEEEDDDAAAAADDBBDDAADDDAAAAADDDEEEEEDDDCCDDBBBBBDDBBBDDEEEEEDDBBBBBDDBBBDDDBBBDDAAADDEEDDDEEEDDCCDDAAADDDBBBBBDDDAAADDCCCDDDBBDDDEEDDDEEDDDEEEEEDDDCCCCCDDEEEEEDDCCCDDDBBBBDDDBBBDDAAAAADDAADDAAAAADDDCCDDDEEEEDDBBBBDDDCCCCDDDCCCCDDDCCCCDDAAADDDBBBBDDDCCCCCDDEEEEDDEEDDEEEEEDDDAAADDDEEEDDCCCDDEEDDDEEEEDDCCCCDD
EEEEEDDDAAAAADDCCCDDCCDDBBDDCCCCCDDDBBDDCCCCCDDDBBBBBDDDAAAAADDEEEDDDCCCDDBBDDDAAAADDDAAAAADDEEEEDDEEEDDDCCCCCDDDAADDEEEEDDAAAADDDEEDDDEEEDDDBBBBBDDAADDAAADDEEEEEDDDCCCCCDDBBBBDDDBBBBDDDCCCDDDAAAAADDDBBBBBDDBBDDDAAAAADDCCCDDCCCCCDDEEDDEEEEDDDBBBDDDCCCCDDDAAAADDBBBDDDEEEDDBBBBBDDBBBBDDBBBBBDDDBBBBDDDCCDDEEEEEDDBBBBDDDEEEDDDEEEEDDDEEEDDEEEEDDCCDDDBBBBDDDBBBBBDDDEED
BBDDDCCCCDDDCCDDDCCCCCDDDCCCDDCCCDDDAAAADDCCCCCDDEEEEEDDEEEEDDAAAAADDBBBDDAADDDCCCCCDDDAAAAADDDCCCDDDAAADDEEEEDDDBBBBDDDBBBBDDBBBDDDCCCCDDAAADDBBBBBDDDAAAADDBBDDDCCCDDDEEEEEDDDEEEEDDDCCCCCDDAADDEEDDBBBDDDCCDDDBBDDBBDDDEEEEDDAAAADDCCCDDAAADDAADDDEEEEEDDDBBDDCCCCCDDAADDDCCCCDDAAADDDAAAAADDDBBBBBDDDBBDDDBBBDDEEEEEDDEEEEDDBBBBDDAAAAADDCCCDDEEEEDDDBBBBBDDDAAADDDAAAADD
EEEDDDBBBDDDCCDDEEDDDBBBBBDDAADDDAADDDAADDDCCCCDDDEEEEDDDBBBBDDEEDDBBBDDBBBBBDDBBDDDAAAAADDCCCCCDDEEEEDDDEEEEEDDDAAAADDDEEEEDDDCCCDDDAAAADDDEEEEEDDCCDDAAAAADDEEEDDDAAADDDCCCCCDDDCCCCCDDDAAAADDDCCCCCDDDBBBDDBBDDDAAAAADDDEEEEEDDDBBBBBDDDAAADDBBDDEEDDAAADDDBBBBBDDDBBBDDEEEEEDDDEEDDDAAAADDDEEEDDCCCDDBBBBBDDBBBBDDAAAADDDBBBDDDAAAADDBBBBDDCCCCDDCCCDDDBBBDDEEEEEDDDAAAAA
CCCDDDBBBBDDDAADDDEEEEDDCCDDAAADDDCCCDDCCDDCCDDDCCCCDDEEEEEDDDBBBBBDDAAADDDEEEEDDDBBBBBDDDEEEEDDDAAAADDDEEEEEDDEEDDDBBBDDBBBDDDCCDDDAAADDDAADDDBBDDDCCCCCDDEEEEEDDAADDBBDDDAAAADDBBDDDAADDCCCCCDDDCCDDAAADDDBBBBDDDEEEEEDDCCCCDDBBBDDDEEEEEDDCCCCDDDCCCDDDCCDDEEEEDDDEEEEEDDAAAADDCCCCCDDEEEEDDDEEEDDDAADDDEEEEEDDBBBBDDCCDDBBBDDDAAAADDDBBDDCCCCCDDDEEDDDCCCDDDEEEEDDDCCCDDB
AAAADDBBDDDBBBBDDBBBBDDEEDDBBBBDDCCCDDDCCCCCDDEEEEEDDDAAAAADDDAADDDEEEEDDDAADDAAAAADDEEEEEDDAAAAADDCCCCDDEEEEDDDAAADDDBBBBBDDDCCCCDDBBBBDDBBBDDDCCCDDEEEEEDDEEEEDDDEEDDEEDDCCCCDDDCCCCCDDDBBBBDDCCCCDDDBBBDDDBBBDDCCCCDDDBBDDAAAAADDCCCCDDDBBBDDDBBBBBDDDCCCDDEEDDCCDDDAAAAADDDAAAAADDDEEEEDDDEEDDDBBDDDEEDDDAAADDDCCCDDDEEDDAAADDBBDDCCCDDBBBBBDDDAADDDBBBBBDDDBBDDAADDDBBBD
BBDDDAAAAADDBBBDDEEEEDDDAAADDDCCDDBBDDDAAADDBBBDDDBBBBBDDCCDDDBBBBBDDAAAAADDBBBBDDBBBBBDDDAAAAADDBBBBBDDAADDDAAADDCCCCDDDEEEEDDAAAADDAAAADDDAADDCCDDCCCCCDDEEEEEDDCCCCDDCCCDDCCCCDDDBBBBBDDDAAADDDAAAAADDDAAAADDBBBDDDEEEEDDBBDDBBBBBDDDEEEEEDDDCCCCCDDDCCDDDAADDDEEEEDDDCCDDEEEEEDDAAAAADDDBBBBBDDDAAAADDDAAADDAADDDEEEEEDDDEEDDAAAAADDDEEDDBBBDDDAAAADDDAAAADDDAAAADDDCCDDE
AADDCCCCCDDEEEEEDDEEDDDEEEDDDBBBDDDAADDAAADDBBBBDDDEEDDDBBDDDAAAAADDEEEDDDBBBBDDDCCDDEEDDDBBBBDDAAADDDCCCCCDDDAAAAADDBBDDBBBBDDDBBBDDAAADDCCCCDDAAADDDAAADDDCCDDDEEEEDDDCCCCDDDAAAADDCCCCCDDEEEEDDCCDDDAAAAADDCCCDDCCDDDAAADDDCCCCDDEEEDDCCCCDDCCCCDDDAAAAADDAAAADDBBDDDEEEEDDDCCCDDDEEDDAAAAADDBBBDDDBBBBDDDEEDDDBBDDDCCCCDDDBBBBDDBBDDBBBDDEEDDDEEEEEDDAAAADDDCCDDBBBBBDDDA
CCCDDDAAAADDCCCCCDDDCCCCDDAAAADDAAAADDDCCCCCDDDAAAADDDAAAADDDCCCDDDBBBDDDBBBBDDAADDDEEEEDDDEEEEDDDEEDDDAAADDBBBBDDDAAADDDEEEEDDDCCCDDAAAAADDCCCCDDDAAADDCCDDBBBDDEEEEEDDDBBBBDDDCCCCDDCCCCDDCCCCDDEEEEDDDEEDDAAAAADDDEEEEEDDDCCCCCDDDAAAADDAADDAAAADDDEEEEEDDDAADDCCCCCDDDEEEDDDEEEEDDEEEDDBBBDDCCCCCDDDBBBBBDDEEEEEDDDCCCDDEEDDDAAADDDAAAAADDEEDDEEEEEDDDCCDDDAADDDCCCCDDAAA
EEEEDDEEEEEDDAAAADDDCCCCDDDBBBBDDDCCCDDDAAADDDBBBBDDCCCDDDBBBDDAAAAADDAAADDDEEEEDDDBBBBBDDEEEEEDDBBBBBDDDBBDDDCCDDCCCCDDBBBBBDDCCCCDDDCCCCCDDDEEEDDDCCCCCDDDCCDDEEDDAAAADDDCCCCDDAAAAADDDCCCCCDDAAADDEEEEDDDBBBBDDDCCCDDCCDDDAADDEEEEDDEEDDCCCDDCCDDCCCCDDEEDDDCCDDAAADDEEDDAAAAADDDAAAADDDBBBDDDEEEEDDDCCCCDDDEEDDDEEDDDBBDDDBBBDDCCCDDDBBBBDDBBBBDDAAAADDDBBBBBDDEEEDDDEEDD
EEEEDDDEEEDDDAAADDAADDEEDDBBBDDCCDDCCCCDDEEEEDDAAADDDEEEEDDDEEDDCCDDDEEDDBBBDDCCCCDDAAADDDBBBBBDDAAAADDEEEEDDBBBBDDDEEEDDDBBBDDDBBBBBDDEEEEDDBBBDDDBBDDBBBBBDDDCCCCDDDBBDDDBBBBDDDEEEEEDDDBBBBBDDDBBBBDDCCDDDAAAADDDAADDBBBBDDBBDDDCCCDDEEEDDCCCCDDDBBBBBDDDCCCDDCCDDEEEEDDDEEEEEDDDCCCCDDAAAAADDDCCCCCDDBBBBBDDAAADDDBBBDDDBBBBDDCCCCDDDAAAADDEEEEDDDAAAAADDDEEEEDDBBDDDBBBB
CCDDAAADDDAAAAADDDCCCDDAAAADDDAAAAADDDAAADDAAAAADDCCCCDDDBBBBDDBBBDDEEEEEDDBBBBDDDAAAAADDEEEDDCCCDDAAADDDAADDDEEDDBBBDDDBBBBBDDDBBBDDAADDDBBDDDBBBDDDBBDDDEEDDAADDCCDDDAADDDEEDDEEDDEEDDDAAADDDCCCDDDEEEEDDDEEDDDEEEEEDDDEEEEDDCCCDDDBBBDDDCCCCDDDCCCCCDDDAADDBBBBDDDBBDDBBBDDBBBBDDAAAAADDAADDBBBDDCCCCDDAADDDBBBBBDDDBBBBDDDCCCCCDDDAAADDDAAADDBBBBBDDAADDDEEDDDEEDDDAAADDD
AAADDDCCCDDEEEEEDDCCCCDDCCCCDDDCCCCCDDAAADDDBBBBBDDDAAAAADDCCDDDCCCCCDDDAAAADDDCCCCDDDCCDDDBBBBBDDAAAAADDDBBBBDDCCCDDDAAAADDDCCDDCCCCDDAAAADDCCDDDBBBDDAAAAADDAAAADDAADDDCCCCCDDDAAADDDEEEEEDDCCCCCDDBBBBBDDDAAAADDDEEEEEDDBBBBBDDDCCCCCDDDCCCCDDCCCDDBBBBBDDCCCDDDAAADDAADDDCCCCDDCCCCDDDEEEDDCCDDEEEEDDEEEEEDDDAAAAADDDBBDDDBBBBBDDDCCDDCCDDDBBBBBDDAAAADDBBBBDDDCCDDBBDDDB
BBBDDDBBBBBDDDAADDBBBBDDAAADDEEEDDCCCCCDDAADDAADDDBBBBDDEEEEEDDCCDDDAADDDAAAADDCCCDDCCCCDDEEEEDDDCCCCCDDAAADDDAAADDDAAADDAAADDDAAADDCCCCCDDEEEEEDDDCCCCDDEEEEDDDAAADDDAADDCCCCCDDDEEEDDAADDAAAADDAAAAADDCCCCCDDDEEEEDDEEEEDDAADDCCCCCDDBBBBDDDCCCDDDEEEEDDEEEDDDAAAADDDBBBBDDDBBBBBDDAAAADDDBBDDDAAADDDAAAAADDAADDDBBDDDCCCCCDDDEEDDAAADDDCCCDDDCCCDDBBBBDDAADDAAADDDEEEDDDCC
CCCDDEEEEEDDDEEDDDEEEEDDBBBBBDDCCDDDCCCCDDDCCCCCDDEEEEDDDBBDDDCCCDDDBBBDDDAAAADDEEEEDDDCCCCDDDEEEEEDDDCCCCCDDAAAAADDEEEDDBBBDDDAADDDEEDDDBBBBBDDEEEEDDDBBBBDDAAAADDDAAADDDCCCCDDDBBDDEEEEDDDAAADDDEEDDDEEEEEDDBBBDDDBBBBDDDBBDDDCCCDDAADDDCCCCDDBBDDDCCCCCDDDCCCDDCCDDCCCCDDEEEEEDDDCCCDDDBBBBBDDBBBBDDDCCCCCDDBBBBDDEEEEDDDBBBDDDAAAADDEEEEDDCCCDDBBBBBDDCCDDDCCCCCDDDBBBBDD
CCCDDBBBBDDBBDDDBBDDCCCDDEEDDBBBBDDDBBBBBDDDAAAADDDBBBDDEEEEEDDDEEEDDBBBBBDDEEEDDDCCCDDBBBBBDDBBBBDDCCCDDAADDDEEEEDDDEEEEEDDDCCCCDDBBDDDBBBBBDDDCCCCCDDCCCCDDBBBBDDEEEEDDDAAADDAAAAADDBBDDDAAAADDAAAADDDBBBDDDAAAAADDDBBBBBDDEEDDDCCCDDDCCDDAAAADDEEEEEDDCCCCCDDDBBDDAADDDCCCDDDEEEEEDDAAAADDDBBDDDBBDDDCCCCCDDBBBBBDDDBBDDAAADDCCCCDDCCCCDDDEEEDDDBBDDDAADDBBBBDDBBBBDDEEDDA
CCCDDCCCDDBBBBDDDCCDDCCCDDDCCDDAAADDDEEEEEDDEEEDDDAAADDDEEEEDDDCCCCDDDCCDDBBBBDDCCDDDBBBDDAAAADDCCCCDDDBBBDDAAAADDDAAAAADDAADDDBBBBBDDEEDDDAAADDEEDDDBBBDDDBBBBBDDDAAAAADDAAAAADDEEEEDDDAAAADDDBBBBBDDCCDDEEEEEDDDCCCCDDDCCDDEEEEEDDDAAAADDDBBBBBDDDEEEDDEEDDDAAAAADDDCCCDDEEDDDEEEEDDBBBBBDDEEEDDDBBBDDDCCCDDDEEEEEDDCCCDDDBBDDDEEDDEEDDCCCCDDEEEDDCCDDDCCDDDBBDDDBBBDDDBBDD
AAADDDBBDDDCCCCDDEEEEDDEEEEEDDDAAADDEEEDDDEEEDDDAADDCCCCCDDDCCCDDCCCCDDDBBDDEEDDAADDAAADDDCCCCCDDDAAAAADDDEEEEDDDCCDDDEEDDEEEEEDDCCCCCDDDAAAADDEEEDDEEEEEDDCCCCCDDCCCDDDBBBBDDCCDDEEEEEDDBBBBDDDBBDDBBBBDDDCCCCDDDAAAADDBBBBBDDDEEEDDAADDDEEEEEDDEEDDAAAADDCCCCCDDDCCDDEEEEEDDDCCCCDDBBBBDDDBBBDDBBBBBDDEEEEEDDDBBBBDDDBBBDDDCCCDDCCCDDBBBDDBBDDBBBBBDDDCCCCDDBBBBBDDDCCCCCDD
CCCCDDDBBBDDAAADDDAAAAADDDBBBBDDCCCDDDCCDDDBBBBDDCCCCCDDDEEEEDDAAAAADDAAADDCCCCDDEEEDDBBBDDDCCCDDEEEEDDCCCCCDDCCDDAAAADDDEEEEEDDCCDDDAADDDAAAAADDBBBBDDEEDDDEEEEEDDDEEEDDDEEEEEDDDCCCCCDDBBBDDEEEDDCCCDDEEEDDEEDDDBBDDDAADDBBBDDDEEEDDDCCCCCDDAADDDBBBBBDDBBBDDDCCCCCDDEEDDDBBBDDCCCCCDDBBBDDCCCCDDDCCCCDDBBBDDEEEEDDAAAAADDAAAAADDDAAAAADDDAAADDEEEDDDCCCCCDDDBBBBDDAADDDAAA
AADDBBBBBDDDAAAADDDCCCDDDCCCCDDCCDDCCCDDDCCCDDDAAAADDCCCCDDEEDDDCCCCCDDDEEEEDDDEEEEEDDDBBBBBDDDCCCDDBBBBBDDCCCCCDDDAAADDEEEDDAAAAADDDAAADDDEEEDDCCCCDDCCCCCDDDAAAADDBBBBBDDDEEEEDDDEEEDDCCCCCDDEEEEDDBBBBDDDBBBDDCCCDDBBBDDDAAADDAAADDDBBBBDDDAADDEEEEEDDDCCCCDDDEEEDDAADDBBBBBDDAAAADDBBDDCCDDDBBBBDDEEEEDDAAAADDDEEEEEDDDAADDDBBBBBDDDCCDDEEEEEDDBBBBDDAADDDBBBBDDDAAADDCCC
EEEEDDAAAAADDDBBBBBDDDCCCDDCCCCDDBBBBDDEEEDDCCCCCDDDBBDDEEDDAAAADDDEEEDDAAAADDDEEEDDDCCCCDDCCCDDDAAAAADDDCCDDDEEEDDEEEEDDCCCCDDDEEDDEEDDCCCDDDCCDDEEEEEDDEEEDDCCCCDDCCCCCDDCCCDDAAADDDCCCCDDDBBBBBDDAAAAADDEEEEDDDAAADDDCCCCDDAAADDBBBBDDDAADDEEEDDDEEEEEDDBBBDDBBDDBBBDDBBBBBDDAADDCCCCDDDEEEEDDDCCCDDDBBBDDDAAAADDDAAAADDEEEEDDDBBBBBDDDCCCCCDDEEEDDEEEDDDCCCCDDDEEEEDDCCDD
CCCCCDDDCCCDDDBBDDBBBDDDEEDDCCDDDBBBBBDDDBBDDBBDDDAAAADDDBBBBDDBBBDDCCCCCDDDCCCCCDDDCCCCCDDCCCDDDAAADDCCCCCDDDBBDDEEEEDDDBBDDCCCCCDDBBBDDBBDDAAAAADDDBBDDDEEEEEDDDEEEDDAAAADDCCCCDDDAAAAADDCCDDAAAADDDCCCCCDDDCCCDDCCCCDDAAADDAAAAADDBBBBDDAADDAAADDCCCCCDDDBBBBBDDEEDDAADDCCCDDDAAADDDAAAADDDCCDDDAADDDEEEEEDDCCCCCDDBBDDDBBBBBDDDCCCDDDBBBBDDAADDBBBBBDDDAADDDAAADDBBBBBDDE
EEDDDCCCCDDDCCCCCDDEEEEDDDAAAAADDEEEEEDDEEEEDDDCCCDDEEEDDDEEEDDDCCCCDDCCCDDCCCCCDDDAAAADDAAAAADDDEEEDDBBBDDDCCCDDEEDDCCDDDCCCCDDBBBBBDDDAAAAADDDCCDDBBBBBDDDEEEDDCCCCCDDDEEEEEDDDAADDBBBDDEEEEDDDCCCCDDDEEEEEDDDEEEEEDDEEDDDAADDDBBBDDBBBBBDDDEEDDDCCCCDDDAAAAADDAAADDDEEDDBBBBDDEEEDDDBBBDDEEEDDDAADDCCCCDDDBBDDDCCDDCCCCCDDDEEDDBBBDDBBBDDAADDDAAAAADDDEEEEDDDAADDBBBBDDAAA
AAAAADDEEEEDDDBBBDDEEDDBBBBDDCCCDDBBBBBDDDEEEEDDDBBBDDCCCCDDDAADDAAADDDCCDDEEEEEDDDBBBBBDDDCCCCCDDDEEDDDCCCDDBBBBBDDBBBBBDDDAAAADDDEEEEEDDBBBBBDDEEEEDDAADDDCCCCDDDAADDDAAAADDAAAADDAADDBBBDDAADDDAADDBBDDDAAAADDDAAAAADDDBBBDDAAADDDEEDDDBBBBDDDCCCCDDDEEDDDEEEEEDDAADDDAAAADDDEEEEDDBBBDDBBDDDBBDDEEDDDEEEDDEEEDDDAAAADDDEEEEDDDBBBDDDBBBDDDEEEEDDAAAAADDDCCDDAAAAADDEEEEDD
CCDDDBBBBDDCCDDBBBDDCCCCCDDDCCCCCDDAAAADDCCCCCDDDEEEEEDDEEEEEDDCCCCCDDBBDDCCCCDDEEDDDBBBBDDDBBBBBDDEEEDDDBBBBDDDEEEDDDEEEEDDDCCDDDCCDDEEEEEDDBBDDEEDDDAAAAADDDBBBBDDAAAADDBBBBBDDCCCDDCCCCCDDEEEEDDEEEEEDDCCDDCCDDBBBBBDDCCCDDAADDBBBDDDEEEEDDEEEEEDDDBBBBBDDDCCCDDDEEEEEDDAAAADDDBBBBDDCCCDDDAAADDAAAAADDDCCCDDDEEEDDDBBDDAAAADDDAADDDBBDDCCDDCCCCDDDCCCDDDAAAAADDEEEEEDDDEE
EEEEEDDDEEEEEDDDCCCCDDDBBBBBDDDAAAAADDAAAADDDEEEEEDDDCCCCDDEEEEDDEEEEEDDCCDDDEEEDDBBBDDAAAAADDDBBBDDCCCCCDDDCCCCCDDDBBBDDAAAADDEEEDDCCCCDDDBBBBBDDDEEEEDDEEEEDDDEEEEDDCCCCDDDBBDDCCCCCDDDEEEEDDDAAAADDDBBBBBDDDBBBDDEEEEEDDDBBBBBDDCCDDDEEEDDDAAAAADDAAADDEEEDDDBBBBBDDDBBDDDEEDDDBBDDDAAAADDCCDDDCCCCDDCCCCCDDDEEEEEDDDBBDDDAADDAAAAADDDEEEEDDDAAAAADDEEEDDCCCDDDCCCCCDDBBBB
BBBDDDAADDAAAADDDCCDDDEEEEEDDBBDDDBBBBBDDBBBBDDAADDDBBBBDDCCCCDDAAAADDEEDDBBDDCCCCDDDCCCCCDDDEEEEEDDAAAAADDEEEDDCCCCCDDCCDDDAAAAADDDCCCCDDDAAADDDBBBBDDDCCCCCDDBBBBBDDDCCCCCDDDAAAAADDAAADDDCCCDDDBBBBBDDCCDDDCCDDBBBBBDDDEEEEDDDAAAADDBBBBBDDCCCCDDEEEDDDEEDDDAAAADDCCDDCCDDDBBBBBDDAADDDCCCDDCCDDDBBDDDCCCCCDDBBDDDAAAAADDDBBBBDDAAAADDDBBBBBDDDBBBBBDDEEEEEDDCCCCCDDDAAADD
BBBBBDDDAAAAADDDAAADDDEEEEDDEEDDEEEDDCCDDDBBBBDDDEEEEDDBBBBDDDEEEEEDDBBBDDBBBDDDBBBBBDDAAAAADDEEEEEDDAAADDBBBBDDDAAADDEEEEDDEEEDDDCCDDBBBBBDDEEEDDAAAAADDBBDDEEEEEDDCCCDDCCCDDCCCDDCCCCCDDAAADDDEEDDCCCCCDDDEEEEEDDDCCCDDBBBBDDBBBBDDAAAAADDBBDDDAAAAADDDBBBBBDDDCCCCDDEEDDAAADDCCCCCDDDBBBBDDDAAAAADDDBBBBDDDEEEDDDCCCCCDDAADDDBBBBBDDBBDDCCCCDDDAAAADDAADDCCCCCDDEEDDCCCCCD
CCCCDDDCCDDDEEDDDEEEDDEEEEDDCCDDDBBBBBDDDEEEEDDDBBBBDDDAAAAADDBBBBDDDAAAAADDDBBBDDEEEEDDAAAADDAAADDDBBBDDDBBBDDDCCCDDCCCCCDDDCCCCCDDBBBBBDDCCDDDAAADDDAADDDCCCCDDDBBBBDDDCCCCCDDDAADDDAAAADDDCCDDEEDDAADDDCCCDDEEEEEDDDAAAAADDBBBBBDDAAAADDCCCCDDDEEEEEDDDBBBBBDDDCCDDDBBDDDEEDDCCCCDDDAADDDEEEDDDBBDDBBBBBDDDEEEEEDDCCDDAAADDDCCCCCDDDAADDDCCCCDDEEEEDDDAAAAADDEEEEDDAADDDAA
AAAAADDDEEEEDDCCCDDDAAAADDDAAAADDBBBBBDDDCCCCDDAADDDEEEEDDCCCDDDEEEDDDAAADDDAADDEEEDDDBBDDEEEEDDDCCCCDDDAAADDAADDBBDDDEEDDCCCDDDCCCDDAAAADDAAADDCCCCDDEEEEDDBBBBDDAADDCCDDDEEEEEDDDAAAAADDEEEEDDDEEEEDDDAAADDDBBBBBDDDBBBDDDAADDDBBBBDDDEEDDDEEDDCCCCCDDBBBDDBBBDDBBBBDDBBBBBDDDEEEEDDDAADDDCCCDDDEEEDDDBBDDBBBDDDEEEDDEEEEDDCCCDDBBBBBDDBBBBDDAAAAADDAADDEEEEEDDCCDDCCCCDDAA
EEEEEDDEEEEDDDAAADDDBBBDDDCCCDDEEDDAADDDCCDDDCCDDDBBBDDDEEEDDAADDBBBBDDDBBBBDDEEDDDAAAADDCCCCCDDDAAAAADDDBBBBDDBBDDAAADDEEEEEDDEEEEDDCCCCDDEEEEDDEEEDDAAAADDDEEEEDDDCCDDDCCCDDDCCCCDDEEEDDDAAAADDEEEEEDDEEDDEEEEDDDCCCCCDDDCCCCCDDDEEEEDDEEEDDDBBBBBDDDCCCCCDDDAADDDBBDDBBBDDDAAADDBBBBBDDBBDDDEEEEDDDBBDDCCCDDCCCCCDDEEEEDDDEEEEEDDDAAADDAAAADDBBDDDCCCCCDDBBBDDCCCCDDBBBDDD
CCCCDDEEDDEEDDBBDDDEEEDDBBDDDCCCCDDEEEEEDDAADDBBBDDDAAADDDEEDDAAAAADDCCCCDDCCCDDDBBBBBDDBBBBBDDDCCCCCDDAAADDBBBBBDDDEEEEDDDEEDDAAADDDCCDDBBBDDDAADDAAADDDCCCCCDDCCCCCDDDEEEDDDBBBBBDDCCCCCDDEEEEEDDCCCCDDBBDDDCCCCCDDCCDDDEEEEEDDDEEDDAAAADDBBDDEEEDDAAAADDEEDDDEEEDDDEEEEDDDAAADDDAAAADDEEDDDEEEEDDDEEEEEDDAAADDDCCCCCDDCCDDDCCCCCDDDBBBBDDEEEEDDAAAADDAADDDEEEEEDDBBBDDEEEE
BBBBDDBBBDDBBBBDDBBBDDEEDDEEEEEDDDBBDDDCCCDDAAADDAAADDEEDDAAADDDBBBDDDCCCCDDBBBBDDEEEEEDDDBBBBBDDBBBBDDCCCCDDCCDDBBBBBDDEEEEEDDCCDDDBBDDDCCCCCDDEEDDDEEEEDDCCCDDDAAADDCCCCDDDAAADDEEEEDDDEEDDEEDDDEEEEEDDAAAADDDAADDDBBBBDDBBBDDAAADDDBBBBDDAADDEEEEDDDBBBBBDDDAADDBBBBBDDCCDDDEEEDDDBBBBDDDBBBBBDDAADDBBBBDDDCCDDDAADDCCCCCDDCCCCDDAAAAADDDAAADDBBDDDBBBDDCCCCDDBBBBBDDDBBBB
AADDCCCDDBBBDDDCCCCDDEEEEDDEEEEDDDBBBBBDDCCCCDDBBBBDDBBDDDBBBBBDDDBBBDDEEEEEDDDCCCCCDDDCCDDDAAAAADDEEEEDDDBBBBDDDCCCCCDDDCCCCCDDCCCCCDDEEDDDEEDDBBDDCCDDAAAAADDAAADDEEEEDDCCCCDDDBBDDDCCCCDDCCCDDDCCCCDDDEEEEDDAAAAADDDBBBDDEEEEEDDCCDDCCCDDDAADDDAAAADDBBBBBDDDAAAAADDDBBDDDAADDCCCCCDDDEEEEDDDAAAADDDCCCCCDDBBDDEEDDAAAAADDDBBDDEEEDDDCCCCCDDDCCDDDCCCCDDBBBBBDDDCCCCCDDDBB
CCCCCDDEEDDDBBBBBDDDCCCDDDBBBBBDDAADDEEEEDDDCCCCCDDAAAAADDDAAADDDCCCCDDDCCCCDDDCCCCCDDAAAAADDDCCCCDDAAAAADDAAAADDDAAADDDBBDDAAAAADDEEDDEEEEDDDCCCCCDDEEDDDAAAADDBBBBDDDEEEEEDDBBBDDAAADDCCCCDDDBBBDDAAAAADDDCCCDDCCCDDDAAAADDEEEDDDAADDDEEDDDBBBBBDDEEEEEDDDEEEEDDDBBBDDAADDCCDDDEEDDDBBDDDBBBBBDDDBBBBBDDDBBBBBDDDBBBBBDDEEEEEDDBBDDDBBBDDDAAAADDAAAADDDCCDDAADDDCCCDDAAAADD
