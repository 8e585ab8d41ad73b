# A sample: the accented letters of Latin-1 and a few more, laid out as in UnicodeData.txt.
# code;name;category;combining class;direction;decomposition
00C0;LATIN CAPITAL LETTER A WITH GRAVE;Lu;0;L;0041 0300
00C1;LATIN CAPITAL LETTER A WITH ACUTE;Lu;0;L;0041 0301
00C2;LATIN CAPITAL LETTER A WITH CIRCUMFLEX;Lu;0;L;0041 0302
00C3;LATIN CAPITAL LETTER A WITH TILDE;Lu;0;L;0041 0303
00C4;LATIN CAPITAL LETTER A WITH DIAERESIS;Lu;0;L;0041 0308
00C5;LATIN CAPITAL LETTER A WITH RING ABOVE;Lu;0;L;0041 030A
00C7;LATIN CAPITAL LETTER C WITH CEDILLA;Lu;0;L;0043 0327
00C8;LATIN CAPITAL LETTER E WITH GRAVE;Lu;0;L;0045 0300
00C9;LATIN CAPITAL LETTER E WITH ACUTE;Lu;0;L;0045 0301
00CA;LATIN CAPITAL LETTER E WITH CIRCUMFLEX;Lu;0;L;0045 0302
00CB;LATIN CAPITAL LETTER E WITH DIAERESIS;Lu;0;L;0045 0308
00CC;LATIN CAPITAL LETTER I WITH GRAVE;Lu;0;L;0049 0300
00CD;LATIN CAPITAL LETTER I WITH ACUTE;Lu;0;L;0049 0301
00CE;LATIN CAPITAL LETTER I WITH CIRCUMFLEX;Lu;0;L;0049 0302
00CF;LATIN CAPITAL LETTER I WITH DIAERESIS;Lu;0;L;0049 0308
00D1;LATIN CAPITAL LETTER N WITH TILDE;Lu;0;L;004E 0303
00D2;LATIN CAPITAL LETTER O WITH GRAVE;Lu;0;L;004F 0300
00D3;LATIN CAPITAL LETTER O WITH ACUTE;Lu;0;L;004F 0301
00D4;LATIN CAPITAL LETTER O WITH CIRCUMFLEX;Lu;0;L;004F 0302
00D5;LATIN CAPITAL LETTER O WITH TILDE;Lu;0;L;004F 0303
00D6;LATIN CAPITAL LETTER O WITH DIAERESIS;Lu;0;L;004F 0308
00D9;LATIN CAPITAL LETTER U WITH GRAVE;Lu;0;L;0055 0300
00DA;LATIN CAPITAL LETTER U WITH ACUTE;Lu;0;L;0055 0301
00DB;LATIN CAPITAL LETTER U WITH CIRCUMFLEX;Lu;0;L;0055 0302
00DC;LATIN CAPITAL LETTER U WITH DIAERESIS;Lu;0;L;0055 0308
00DD;LATIN CAPITAL LETTER Y WITH ACUTE;Lu;0;L;0059 0301
00E0;LATIN SMALL LETTER A WITH GRAVE;Ll;0;L;0061 0300
00E1;LATIN SMALL LETTER A WITH ACUTE;Ll;0;L;0061 0301
00E2;LATIN SMALL LETTER A WITH CIRCUMFLEX;Ll;0;L;0061 0302
00E3;LATIN SMALL LETTER A WITH TILDE;Ll;0;L;0061 0303
00E4;LATIN SMALL LETTER A WITH DIAERESIS;Ll;0;L;0061 0308
00E5;LATIN SMALL LETTER A WITH RING ABOVE;Ll;0;L;0061 030A
00E7;LATIN SMALL LETTER C WITH CEDILLA;Ll;0;L;0063 0327
00E8;LATIN SMALL LETTER E WITH GRAVE;Ll;0;L;0065 0300
00E9;LATIN SMALL LETTER E WITH ACUTE;Ll;0;L;0065 0301
00EA;LATIN SMALL LETTER E WITH CIRCUMFLEX;Ll;0;L;0065 0302
00EB;LATIN SMALL LETTER E WITH DIAERESIS;Ll;0;L;0065 0308
00EC;LATIN SMALL LETTER I WITH GRAVE;Ll;0;L;0069 0300
00ED;LATIN SMALL LETTER I WITH ACUTE;Ll;0;L;0069 0301
00EE;LATIN SMALL LETTER I WITH CIRCUMFLEX;Ll;0;L;0069 0302
00EF;LATIN SMALL LETTER I WITH DIAERESIS;Ll;0;L;0069 0308
00F1;LATIN SMALL LETTER N WITH TILDE;Ll;0;L;006E 0303
00F2;LATIN SMALL LETTER O WITH GRAVE;Ll;0;L;006F 0300
00F3;LATIN SMALL LETTER O WITH ACUTE;Ll;0;L;006F 0301
00F4;LATIN SMALL LETTER O WITH CIRCUMFLEX;Ll;0;L;006F 0302
00F5;LATIN SMALL LETTER O WITH TILDE;Ll;0;L;006F 0303
00F6;LATIN SMALL LETTER O WITH DIAERESIS;Ll;0;L;006F 0308
00F9;LATIN SMALL LETTER U WITH GRAVE;Ll;0;L;0075 0300
00FA;LATIN SMALL LETTER U WITH ACUTE;Ll;0;L;0075 0301
00FB;LATIN SMALL LETTER U WITH CIRCUMFLEX;Ll;0;L;0075 0302
00FC;LATIN SMALL LETTER U WITH DIAERESIS;Ll;0;L;0075 0308
00FD;LATIN SMALL LETTER Y WITH ACUTE;Ll;0;L;0079 0301
00FF;LATIN SMALL LETTER Y WITH DIAERESIS;Ll;0;L;0079 0308
01FA;LATIN CAPITAL LETTER A WITH RING ABOVE AND ACUTE;Lu;0;L;00C5 0301
0300;COMBINING GRAVE ACCENT;Mn;230;NSM;
0301;COMBINING ACUTE ACCENT;Mn;230;NSM;
0302;COMBINING CIRCUMFLEX ACCENT;Mn;230;NSM;
0303;COMBINING TILDE;Mn;230;NSM;
0308;COMBINING DIAERESIS;Mn;230;NSM;
030A;COMBINING RING ABOVE;Mn;230;NSM;
0323;COMBINING DOT BELOW;Mn;220;NSM;
0327;COMBINING CEDILLA;Mn;202;NSM;
1E6D;LATIN SMALL LETTER T WITH DOT BELOW;Ll;0;L;0074 0323
1EA0;LATIN CAPITAL LETTER A WITH DOT BELOW;Lu;0;L;0041 0323
1EA4;LATIN CAPITAL LETTER A WITH CIRCUMFLEX AND ACUTE;Lu;0;L;00C2 0301
1EAC;LATIN CAPITAL LETTER A WITH CIRCUMFLEX AND DOT BELOW;Lu;0;L;1EA0 0302
1EB9;LATIN SMALL LETTER E WITH DOT BELOW;Ll;0;L;0065 0323
1EBF;LATIN SMALL LETTER E WITH CIRCUMFLEX AND ACUTE;Ll;0;L;00EA 0301
1EC7;LATIN SMALL LETTER E WITH CIRCUMFLEX AND DOT BELOW;Ll;0;L;1EB9 0302
212B;ANGSTROM SIGN;Lu;0;L;00C5
