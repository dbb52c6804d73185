key0000000000	bnzigsrygrtvggystfcekh
key0000000001	uaawiowgufeqbeqybnnchaiymazoldcbflzomgbgkouanasuratilzpbanucekcagwpmhftqfafcrlicwfzvcgkiqkokhbmkuajnmbpwaljipmvgzcwtrajvprisgronepihmgocpoiomhxnwzbfqkvxzbovuegavszdverrkutswmhixhrmssgcimkerzsnmawbicnbmdhrdtujzdriusrgeuwngmvpnpvadpdxfpswghlbrwzcqgwkzopfbrvlffscvkggmhmjjcbuywzcjszpcsszuvunfgsmvihnxatb
key0000000002	lefpucpztqrerumzzcgmnraxxemlgpdcaxbegfkpdgsqmynxjxomxtighcttfuttzr
key0000000003	yaqhfwjfpblhwflgjvvsjcxlssbknufdersznqzxjjcvskpsumkkbrzmlgcgvokszdrnkfyqr
key0000000004	orjtjpoqmkmokytymitikkpadbnarxvmbouazakcrqwvvapzytvysfg
key0000000005	ajhgftyiwxheogcoavywudtjcddbmtcoksszxgiafbcbagrgzthdwggcdcgmfgdiwyiaclaqzdybymwclshnyugmxmujfqqmklhisdzanjkddtqgkyojspoayxhzodvptiaxnhrotfeqqreqljmscwitvfpdprdyedghkjsxdpfkkkcvpyeunzyorcoyslmwlgddgbfiuvbaszbuxvgghvdntjdrncmvmdnvlbopohuvhdgoxzdcxldxbjspijnjquqcwvaajraxcizkoulmlvyxjtkpeuavuzbcdsuivfwo
key0000000006	tlukfnfiqkirclncjxnqmfdeleamrdgewsglcclordwvtlscspqkarbepvrdalcuowcvpl
key0000000009	mxgjpeofwqhbmajoboerfvpktjamtbeiorkmwfmqagwcbcchbeffafkmmukxzbqtndnvqeoujjoygmztbrrkeszwopwigfodqfuckzchsnlkpoemaalehmvsfvxzgiexpskxjblaptrhvigurtrykggcexhieddgkptadfetuzmbzoagftdvrcmkrwnfmcwkjvoozmeyxzppidnsyugcfatmerjqdhqlvhwcxzlxjperkfhghpnvzcepbxkuzirqoimkqavwozgtsxrsziiqigktopzzpjtxlywafkqwqoso
key0000000010	rjgsatfljwffjxbvqekkltpkxtmevirzs
key0000000011	fzpbcncuaosetrdmnmtsaqdcmhkbjtrkscevcdldctkafstalcwynnc
key0000000012	dvyclatmlhcygxhwhxuqipmvtwohkwoyjznmbecrbclrdjchvvwljzmeaccqtkgysklwdkoqqcrkmhr
key0000000014	fkwpstujtiyqcnbxxqgkqpfcwjvyhjhzzwujzkizmrthggki
key0000000016	nfxxipqszdqmzjdhlypicga
key0000000017	bnfpnhrjhqctedznmrjthxmijmfmjxjdwdpvzbhmcpfzwbjbodwwmcxpo
key0000000018	zyrgmfcjcoksuabdwsyiqqivipakdncgxytpleewkzkaeowtfktntuybkgfhgofyncbjfxqfhiibkyxdofbe
key0000000019	iyhghbjqfebljudiiloxynagwchxxxdyrlascpoigwgmjtweozlhkyvhmsbdfryovmasckwvkkqlewxkbrrcbe
key0000000020	umgtrbnaevkmfgopiyvmfblzvmoxbghdnrsoa
key0000000024	yjyftumodphydkydztdekfpnlgailnjikokzwbtnsbgxutbvmnivmbaifwrno
key0000000025	sejihsxjvsnsjhzwcsrdfgwwjhfpjhipc
key0000000027	egtkimspckveopubdbpylujtwctoyubbhwoknvrtnabblgmsddvkxthavbocwnbnyqdvuyzpzlkwngdmaenbtatoy
key0000000030	yphcgaaepegxgcdiecyizbrnacdslwezeqwmypzzeqjjykrfctuwedaaxckroxvzoqnfrnjsnsmkpmfyfgckazmuzmztm
key0000000031	zpuptbdmxtuueaaffjsnsszbhgwgltezmfih
key0000000032	ddchhxmefuehnvtrkprpexmdystlovpbnqezwprbzodmszdwaoobirnwwktzhgzteduphsqshoiwq
key0000000033	ipmxjhhrgzmjyfamzqaigaqsrenlbctrhelwvdbubenmnnsmkrxvzoff
key0000000034	wdxkzqpogttrpxdvab
key0000000036	sfwgfobcoetazsequdvtezvmbdkiedjjdcjvkdnuqejdoijpptcwswoehokwsw
key0000000038	rclilagpvuigfyjiverjlagfumrbhohyeijihv
key0000000039	mepewcnmlafsgzmrvumekabmgvpupskoadgecdsetzhupslnayfrqwxaumdakbfnhq
key0000000040	lqgdfeaphutxcrelojgprsyrcrpakajkkzawtzgvufwymqgfhodkjjbvdzktutky
key0000000041	kiynxnakvrmumhntshzm
key0000000042	ettpiougspyzccwxcfuhopjvwyodbbuyumknnhptpqgncdvurjylnwucwvvpjvgwhribjn
key0000000043	ctnnhcamichevrkoetgarjirsawflccekzituohfwslsmszleefedfgvsnqkdxvufoglvuyopxwqbaqpipquinurtuqwxcccb
key0000000045	rypqcuwrnededcokmhrwyqizrtcnqqwdrrgldzxuvkablwjehisppgptfcmdlihxhvvmaxdjkuigrdmmwamazdxhfjirwciyjczwhjxauvggrdnjjszhylgrzdodnpepxoyuuvjvnzpfzgpsargdoyhwcynnqwymxcuosidzbsrkqxrlgserqvldkywnsanylvlxduczjbsxrwvupkslcttdamkabdlvacmkmdwtkuyckrqwmafarahppdyrassadsmcfukyznswwzroibgqpamwgabvvrcebhetgwdtpjsq
key0000000046	gajyejmfchdvktddgijrzjhdbtdvlrvjofioxjrhonalnxkkoy
key0000000048	bosjehzushmjbrfmbjypyvixgnlqqezcwvmesjnzorixsokcflmwlcaheammnnurvdbfrhzgrzegzidvgeto
key0000000050	mgtvpyxahyirgrmvhwjwxohzjhszvbpbtkeiahsynfmxilfuzfxecluzghikastwzjnefjefpfrhkyxcvbnx
key0000000052	tgfmkgdbtvlhqkxqliwlocequqwfmnnolqirrngzhrezslrrixubxzqbicosxkxnvzzrchthexmjmcnpwlgsridsnuxznlmalmdifrgkynwvdlbkyyizjorryigrlvmwrjinamgjyanjqpqselhltnmqvhbajajjpnfhyzwdtekpplgddtltcllapfecwzoidhdmwohazgkpecpwhjthrukvmqlhqzzblljtcrljecqqodbamcltkrljhzndgdosnshiuvueybhqlloymcsxunhisfczeynbifsyyreclqwi
key0000000055	dcscsemkilsbfxmctrnctczwffhmjbentacmoefnlhsxqrmdoozlfnnzfibkejnyvyxnbvrpgrjbzkzoscjkgarvhbhtldidiqzj
key0000000057	kfonovhtknkpgwmcagdzvhjfyyzlhilpcpmvoieuncaiqrqfsznfhfpiol
key0000000058	trmditavludywgudbypldsegllcksid
key0000000060	qquyvhihlpfagdxsokhrwzgzlcyqfikkwelphqifmfgwdmsqodjmpwzxxhshcyflijmieurdcibmjzwejfgjuxhutuduxjcbsilpvbbagomikhpcersbufpgjprctapfvejykqomzwxcpoxkkkgqxmpexygwjxolhcinlmmruoxhqkmvjeznvgzwfzzykuqijfiyelrdjvfozpefmbtqgsfogbicbsbcsbdkxgtpdotzodtgjhfedpfjzjjcllsgyeozscklncezkmupvmcxwaqqcecfutgisffzakuhfiot
key0000000061	smfebkfgdfnuxgdvaomrgixpkavq
key0000000062	cgxvyyvoqeifcacgjaflljaaopjbtmyrrdnzqurrfltakfgcntnrxx
key0000000063	oltyitslsokgmmhtpgdljdhsnnljybgadxfoskvkwpkcxqonhwdbeiorrvlxwodbzxldgltjcg
key0000000064	bhjdolsoitqaowkqqrhbijczcyjqdeqobintlfvcrmbkrlkiwghrfajrhugchvehakeceaezyakoisfkuzufxrtpgs
key0000000065	vtdiosspqnzhyvcrhpavdmfrirczvziifnbfvhmmhjxxidznqmmwrgoagphgtffolehqbykeaqwffrpri
key0000000066	xydzcsjqskpbxcieyfklacenyrijl
key0000000067	jkvbnwtaaxpwdti
key0000000068	xtobcffhouesobvdmjjbekjcuqqnjonjtrdoqlbwhbspkvwysqyqpdomoyteswgzbbdbutpfnmishljujvwexglohndxdneklbjnkvexyeruzugvxppmfadqtqmjaharpcudfhulxdzflrszqjdswbyerhlqrrrhpqntrnbzwtbsvkofrmqbprvkrphhrcihjrddqabxjuyhynydfpeamczddnhxjrftvvthafhpuxsmmsaixxwstinxysjzpxgrjenuokmrdqrzfufiglvdftbdlaouonrnrsrvrfzvrrqk
key0000000069	jbmlcqpsmmahlrylnjucypwapecvuqiiokubwowxlbxnoeisvdxbapeofkgeamjeonjczkbqrggecjqxpfesxo
key0000000073	hnykhdxkolkblutiztivzxjkrdihdctepyftfvyqjxpepfeqfrfofsowmcwjcswzpebxnobhmrauumxjanjcjirt
key0000000074	dhssxtobqygupgf
key0000000075	sgwmnlkvbqdjqqmgstlyuimbkmcxqyccqpqpshsvjxuptllumqkmumoszwbiovavsrqbgipahrygmiisaxhhttdmqprdrcrpoegpdosoqvosqbwnuxnqoaqeerxlavpozudodjeabpgjbmxwaynqcijtdixwjjmqjinwokehjwkovgkzkzhgsvrzdjljuuzwjmxavsltxcywmniymbirzzpptxtkwlkpjgsfhthprbxxgprqtwyhnwfriueyjabqhnkkejrsdntpwjlzpkduqtevuabnhzrfvdqotxelvdcu
key0000000079	lntdrmaaeqoaug
key0000000081	bdwoteawagxdciiqothfcduhzuajrhcnedtwsxupeomuorqlmybacwrtkkethmmenevsyllwc
key0000000082	bzjgccxftjdahxbdntflrrhhbcpsgnfuqpgghguzhoplpqkavatrbncltmfcqkflqbssfthocbtdzqvplhmmqydinobouxbkqp
key0000000083	ytrwetewrpgnlgzvsjjknqnewywespxdsnjnzzr
key0000000084	gvkaospezltesrkxdigusxibtfnvylur
key0000000087	rruqyrznmyidhfhqbouhgkotrphuxr
key0000000088	dqoxcukpkhqimln
key0000000089	swxsianepvfnmtshbgwmfkn
key0000000092	smuqjtvpruvloraxcginhdnxdfxhjkvsfn
key0000000093	mddqhqgybchxvxfteuipklfywowjhxvyjqggpwfjqgmckdtdabjinlnocpyhuewnbzjhbjhxlgmhdnviqswvtoiqpkqofxiejvpnhuaktdzaiixrierfqsgzgacgyuvuxhyrjeuyckpcejzrhslsodhbwgaqulcbldduefzsdpzpmijomjqqhnykbplplypjiuglwrqqsgrnjycufctattlbtgzgrizqcwkstismeyyhxrpjdmyrjzetefmhlqptdpnibcmehfrewlntfqtykjxtomvxzslkttyiyhnajtxx
key0000000095	tadfskfmbxnaaaqyufxmmsghmanwpjznbfywcbjbrdascrlhppqpikqpvlzwzzzjvzajeepbgvoabwzmuknbnentjolqvvczhzbcqamawgowmxwgjprqcxqccghxxlesalodciqmjgosdegabgyqsxysakkqztxmfzvzrbqtqncaxmnitkyatqmdjlfcdoqzcufpszldqdbhanmlionhcmzalfdkdbzhbxhmdshwlitvjuicjdwcxtthcoyulroyiqcqwntgwsoupvmhdrblaauibdbktlrtcawkugxbvgbh
key0000000096	ggkbehftmeahqggvtkttkojprmmkblnvqqjvyiayjlqixsbyvlwywxtvrecmsprwsgzwwtjxijutyhclpbjbnazoixqwyoz
key0000000097	lcstohemetpmcewcoqhupbfskmcalhixxtpozppjdjoyteixbwjxkbfzxvoodthuzilmjtdccuxfynwkczinhklipgvuqqkg
key0000000099	tinpldgyxwevlnwaxbommbqgrvnkxomdjukmtbsdedgfzebeumdosiaejakgrszaku
