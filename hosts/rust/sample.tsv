# A few spellings after the Guangyun, for the demo. They haven't been checked against a printed text.
# edition, id, characters (with spaces between), opening speller, ending speller, citation, rhyme (optional)
廣韻	1	東	德	紅	東韻 東小韻	東
廣韻	2	同	徒	紅	東韻 同小韻	東
廣韻	3	中	陟	弓	東韻 中小韻	東
廣韻	4	終	職	戎	東韻 終小韻	東
廣韻	5	戎	如	融	東韻 戎小韻	東
廣韻	6	弓 宮	居	戎	東韻 弓小韻	東
廣韻	7	融	以	戎	東韻 融小韻	東
廣韻	8	公	古	紅	東韻 公小韻	東
廣韻	9	洪 紅	戶	公	東韻 洪小韻	東
廣韻	10	烘	呼	東	東韻 烘小韻	東
廣韻	11	冬	都	宗	冬韻 冬小韻	冬
廣韻	12	宗	作	冬	冬韻 宗小韻	冬
廣韻	13	都	當	孤	模韻 都小韻	模
廣韻	14	多	得	何	歌韻 多小韻	歌
廣韻	15	當	都	郎	唐韻 當小韻	唐
廣韻	16	丁	中	莖	耕韻 丁小韻	耕
廣韻	17	丁	當	經	青韻 丁小韻	青
廣韻	18	古	公	戶	姥韻 古小韻	姥
廣韻	19	中	陟	仲	送韻 中小韻	送
廣韻	20	當	丁	浪	宕韻 當小韻	宕
廣韻	21	陟	竹	力	職韻 陟小韻	職
廣韻	22	德 得	多	則	德韻 德小韻	德
