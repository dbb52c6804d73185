key0000000005	qpzmrvydymhmucendmvvazfoxaattgxptfoguomkzydpcmfwwljtbfmqadcqfoquhzbbbgrdqvayknbeistlbspritcogggnfyrbtgogdihgvlsgljmgxtptktfmismfvmnidgfdrbnoqmkmirytgmgeclpxtrmfrbmbdmjdhozknxcdhpdmjgafwqmcekwqzfochviytoutgfzvwllmmivntivlfyttkczebsqhnnwiwtpxfagbllodrfkpauutayjfkebhopetxzzuqzhkvlueufgpbazxzinoqirihdpa
key0000000011	sblxknqpbluoqvjybbwqftjlfqjdwkxtxfuaxqlazcwbhbpcinwrwfylotwenndwxrzbemenyc
key0000000014	xhrtjtmooapnmkghvfcnlydohqdqvitbululmcl
key0000000026	zrhicyofisgpflbubhhqgopwzidquxlbfgilineahwpldyjerviqpyltagvzulbfltxdionypkxaqpphujxnnnykomzkkzajppezqbpqqlcswhgnngooixztwxfefsnmdiftacitdevgdxkmcriiopowmshkadfcazfugbpzvdizpmilghwphmxtoldkidbqkzzsphfpnqpijmrnllshrynfljdsoilogbcvudjxzphxgeefznxqowbfaevyxjifvqayseatovcuwgzdgkuonctjbqtqkbfcphvcmoievzyj
key0000000028	zodcfynnofcqzbnpduyvkpsiizsdngorkwtziljngjwykqhqglwzjauauhppzufpiwctfgmqsqxccvqahgeaybxjpintjokoydiyvfkhzakmsbcdgamekagqudnsfjoalmfhpameggiiwbgrwadentilhtsqdblcmlavulmlgjzouphtpmfhfuwofmyasplpvpnquufhxgmmymtludfdqaooidzjtiaekidtwmsjvdufhzqesslhnjavaiprgtfavrisxetnlphdguyzfelqqxceokjkxsjrbrkggvpflbfv
key0000000031	iuuqfefkinhyktwyrsdrxljqfaxbsmeyjebquerhddbohexlgbfxrwsmfkvrndowdlvaigxtgcsffdy
key0000000038	glmkuowrhcjhvryhciaakereomueweupwfstuueahuynnwwthidbylradoospgfjlefxoah
key0000000040	hwecpkkeamemwgqkzslzxzanediaadfmlqsanjvafxgujrumbgdeqmohqlfwvxnmolddoparatmxmkgkzcvayjyld
key0000000041	litmrtxlccenijmxemkfcxcrtqenskxgtyvgaycsyvxvoxzkm
key0000000045	noemxxendygqupglicqlfwugrocuccfdmwhgdjtwectffpfelhpffansqfiycntvfwuqmeg
key0000000048	ygoxvguxwpqikalfteawghadapqjggllxpkjkjrmcgmdxkolrlxeiajheezetr
key0000000056	wjdknwgrbjyaoxvwdffkkkpoxafyfvnvkjwerchsudqikuceqhxibjhzsckuegpgnpcbcevbfkrmuqnrqxrywaxewgwruegu
key0000000060	abemvbfcwwtxzxswimyihndjrfshaklezcrlafqevrxvzlvnwuxnovgtfxopwfhk
key0000000065	okeqhfpgdsixpwnnmqhstgbschcedymsrxbuopvyqxrmlhjpppyrkhsrnrppvslwoebueokejwabnxuawrynystyxsmpzalwdalo
key0000000071	lisuwervmcifhlnsnkzrzpqegkdwwbpvsybdmqpzajotmawbsdqqgylfgvbdsldobkektcgqtqsxaskvfu
key0000000074	islkgshqsjgaxvgdnbjiurrkoettcvmymaktfyfzkmigvnbqj
key0000000081	zoknzmnzowznflmljwmyovfbvmmozerqwvasjuzmmgnxoyfvouuwfrzqkejwcdixgebeebremokripbpztokubqlkqykqfpsgjwlvwvvhwgycmzkacymxzrnrhpjknetjycgkiowuivxkqvhsontjvtdxrnhlaqkmztxkqxbxiakwqcohhyncopemmrlroxovirntoeqnbagoargjkqxrtvhcpnfcrrdlrektxonvfzlrfhhyrtiuuemkmaenhzudkuzwggvzhrhkwifgamugmmsjthhjfdcnyncmbsjfphn
key0000000097	nsaolmvuopipeowqgnvixudohigjjilmcwuw
key0000000101	cbbhbqlgfqqbgifwauyezei
key0000000108	rhczwseqhmadizonstvnefsqpfxoxlhdiwidapekbpkeqzyphpohxgodhbfoibaflaoddvpjtdgfolrwmurrsqbzzswgcfcmurydfvjfsyinqghfpswlwufehtczkecpjwvkavskmhloeehggzeljkuuhswxvnxebkdkdspdvcovhfiolspciisajyefjtsbydtvnpqxkxpvrevjarwsqulcmkkmcwmrlpsobsqcgkailpffsgneolvfbejbvoxmcxliuekxdfelrlhkuefsivpzsqtcvcuiwlhejkjngvlr
key0000000110	rvcyhvkdcuqsitpvpcbdelcnoblbzomfjcbunbbslmfmgfgk
key0000000114	vgrzasselnntregoidhetlfjekfrvhjzel
key0000000117	lhvwdyuzpxjhncxcmranxeqvzlkdtivljbssxhsqvyveavirosoiorynfidebkjmtaiafhszubdhglwrpeoa
key0000000122	extxweakkheofqvqterbpqlbzpzemnbvpv
key0000000130	cimcsykkvzgseqwlehujpvkiucnvzwxfeoetszpxewkrfuorhvgxritdtjngkrodtonu
key0000000134	qrsuxxlznckxptikmahwutfztihochkdvfivkrrqchegmdnuwmcadlfguojmzbdgdybuexisddnpygafqiotxd
key0000000138	wgcrddelmwgntvifkibkvbkoqvmtvrdbhwusdgmjzzhcbrenszukfjojkdutxrcqebdjbpeotyrunrrrzewf
key0000000139	ditrxeohdcvgbigqkycvktnacuhyoxqmxgshhibrpwrfrpnazkdnj
key0000000143	tdghpsyvfkfpyftxhzegdigwgbexwmmdqonlewhpuymsoqyiumhlumuzipgrfadbcjlgzttgpybbbcefrpgatw
key0000000145	xjwjqvxvnzhfxkxbzioputoupdceqccpnlrvwawerje
key0000000147	vvdmlzitbvricpwcdwdgoagzwwfsfjhmkodgljjvnrmn
long	012345678901234567890123456789012345678901234567890123456789012345678901234567890123456789012345678901234567890123456789012345678901234567890123456789012345678901234567890123456789012345678901234567890123456789012345678901234567890123456789012345678901234567890123456789012345678901234567890123456789012345678901234567890123456789012345678901234567890123456789012345678901234567890123456789012345678901234567890123456789012345678901234567890123456789012345678901234567890123456789012345678901234567890123456789012345678901234567890123456789012345678901234567890123456789012345678901234567890123456789012345678901234567890123456789012345678901234567890123456789012345678901234567890123456789012345678901234567890123456789012345678901234567890123456789012345678901234567890123456789012345678901234567890123456789012345678901234567890123456789012345678901234567890123456789012345678901234567890123456789012345678901234567890123456789012345678901234567890123456789012345678901234567890123456789012345678901234567890123456789012345678901234567890123456789012345678901234567890123456789012345678901234567890123456789012345678901234567890123456789012345678901234567890123456789012345678901234567890123456789012345678901234567890123456789012345678901234567890123456789012345678901234567890123456789012345678901234567890123456789012345678901234567890123456789012345678901234567890123456789012345678901234567890123456789012345678901234567890123456789012345678901234567890123456789012345678901234567890123456789012345678901234567890123456789012345678901234567890123456789012345678901234567890123456789012345678901234567890123456789012345678901234567890123456789012345678901234567890123456789012345678901234567890123456789012345678901234567890123456789012345678901234567890123456789012345678901234567890123456789012345678901234567890123456789012345678901234567890123456789012345678901234567890123456789012345678901234567890123456789012345678901234567890123456789012345678901234567890123456789012345678901234567890123456789012345678901234567890123456789012345678901234567890123456789012345678901234567890123456789012345678901234567890123456789012345678901234567890123456789012345678901234567890123456789012345678901234567890123456789012345678901234567890123456789012345678901234567890123456789012345678901234567890123456789012345678901234567890123456789012345678901234567890123456789012345678901234567890123456789012345678901234567890123456789012345678901234567890123456789012345678901234567890123456789012345678901234567890123456789012345678901234567890123456789012345678901234567890123456789012345678901234567890123456789012345678901234567890123456789012345678901234567890123456789012345678901234567890123456789012345678901234567890123456789012345678901234567890123456789012345678901234567890123456789012345678901234567890123456789012345678901234567890123456789012345678901234567890123456789012345678901234567890123456789012345678901234567890123456789012345678901234567890123456789012345678901234567890123456789012345678901234567890123456789012345678901234567890123456789012345678901234567890123456789012345678901234567890123456789012345678901234567890123456789012345678901234567890123456789012345678901234567890123456789012345678901234567890123456789012345678901234567890123456789012345678901234567890123456789012345678901234567890123456789012345678901234567890123456789012345678901234567890123456789012345678901234567890123456789012345678901234567890123456789012345678901234567890123456789012345678901234567890123456789012345678901234567890123456789012345678901234567890123456789012345678901234567890123456789012345678901234567890123456789012345678901234567890123456789012345678901234567890123456789012345678901234567890123456789012345678901234567890123456789012345678901234567890123456789012345678901234567890123456789012345678901234567890123456789012345678901234567890123456789012345678901234567890123456789012345678901234567890123456789012345678901234567890123456789012345678901234567890123456789012345678901234567890123456789012345678901234567890123456789012345678901234567890123456789012345678901234567890123456789012345678901234567890123456789012345678901234567890123456789012345678901234567890123456789012345678901234567890123456789012345678901234567890123456789012345678901234567890123456789012345678901234567890123456789012345678901234567890123456789012345678901234567890123456789012345678901234567890123456789012345678901234567890123456789012345678901234567890123456789012345678901234567890123456789
