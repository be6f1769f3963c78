AW ---------------------------------------------------------------------------------------\---[N8      97m]-\-/-[N10     54m]---/-[N12    113m]-\-/-[N14     61m]-\---[N16   5798m]---/-[N18    141m]---/-[N20    129m]-\---[N22    148m]-\-/-[N24     58m]---/-[N26     56m]---/-[N28    136m]---------------------------------------------------------/-[N36     94m]-------------------------------------------------------------------------\---[N46    144m]-\---[N48     90m]-------------------\---[N52     71m]-\---[N54    115m]-\-/-[N56     91m]---/-[N58    102m]---------------------/-[N62    149m]---------------------/-[N66    107m]-------------------------------------------------------\---[N74    121m]---------------------/-[N78    106m]-------------------------------------------------------\-/-[N86    111m]---------------------------------------------------------/-[N94    143m]---------------------------------------/-[N100   108m]-------------------\-/-[N104    78m]---------------------------------------------------------/-[N112    70m]---------------------/-[N116   144m]-------------------\-/-[N120   150m]-------------------------------------\-/-[N126   135m]-------------------\---[N130    66m]---/-[N132    86m]---/-[N134    55m]-\---[N136   123m]-\-/-[N138    59m]---/-[N140   135m]---------------------/-[N144   132m]-------------------------------------------------------\-/-[N152    90m]-------------------------------------------------------\-/-[N160   111m]---------------------/-[N164    71m]-\-/-[N166   115m]---/-[N168    55m]-------------------\---[N172    80m]-------------------\---[N176   124m]---/-[N178   112m]---------------------/-[N182    70m]-\-/-[N184    76m]---/-[N186    89m]---------------------------------------/-[N192    81m]------------------------------------------------------- AE
                                                                                           \                 X                 /                 X                 \                 /                 /                 \                 X                 /                 /                                                                       /                                                                                         \                 \                                   \                 \                 X                 /                                   /                                   /                                                                       \                                   /                                                                       X                                                                       /                                                     /                                   X                                                                       /                                   /                                   X                                                     X                                   \                 /                 /                 \                 X                 /                                   /                                                                       X                                                                       X                                   /                 X                 /                                   \                                   \                 /                                   /                 X                 /                                                     /
BW ---------------\-/-[N0      52m]-\---[N2     137m]-\-/-[N4     125m]-\---[N6    4798m]---\-[N9     107m]-/-\-[N11    114m]-/---[N13    113m]-/-\-[N15    108m]---\-[N17     55m]-/---[N19    107m]-/---[N21     57m]---\-[N23    109m]-/-\-[N25     60m]-/---[N27     96m]-/---[N29    132m]-\---[N30     52m]---/-[N32     79m]-\-/-[N34    141m]-/---[N37    102m]-\-/-[N38     51m]---/-[N40     61m]-\-/-[N42     55m]-\-/-[N44    148m]---\-[N47     72m]---\-[N49     52m]---/-[N50     96m]---\-[N53    125m]---\-[N55    121m]-/-\-[N57    130m]-/---[N59     77m]---/-[N60     99m]-/---[N63     90m]-\-/-[N64    140m]-/---[N67    142m]-\-/-[N68     80m]-\---[N70     97m]---/-[N72    104m]---\-[N75    122m]-\-/-[N76    115m]-/---[N79    120m]-\-/-[N80     92m]---/-[N82     75m]---/-[N84     91m]-/-\-[N87    147m]-\-/-[N88     52m]-\-/-[N90    102m]-\---[N92    108m]-/---[N95    147m]---/-[N96    134m]-\-/-[N98     89m]-/---[N101    93m]-\---[N102    83m]-/-\-[N105    54m]-\---[N106   110m]---/-[N108   149m]---/-[N110   102m]-/---[N113   141m]---/-[N114   150m]-/---[N117    61m]-\---[N118    84m]-/-\-[N121    84m]-\---[N122   106m]---/-[N124    98m]-/-\-[N127   138m]---/-[N128    72m]---\-[N131    96m]-/---[N133   114m]-/---[N135    98m]---\-[N137   105m]-/-\-[N139    66m]-/---[N141  3537m]---/-[N142   123m]-/---[N145   129m]-\---[N146    98m]---/-[N148   111m]---/-[N150   129m]-/-\-[N153   133m]-\---[N154   148m]-\-/-[N156    97m]-\---[N158   129m]-/-\-[N161  5250m]-\---[N162   134m]-/---[N165    53m]-/-\-[N167    90m]-/---[N169   125m]-\-/-[N170    75m]---\-[N173    78m]-\-/-[N174   130m]---\-[N177  4542m]-/---[N179   143m]-\-/-[N180    85m]-/---[N183    93m]-/-\-[N185  4037m]-/---[N187   112m]-\---[N188   136m]---/-[N190   112m]-/---[N193   141m]-\---[N194   149m]---/-[N196    58m]-\-/-[N198   124m]- BE
                   X                 \                 X                 \                                                                                                                                                                                                                       \                 /                 X                                   X                 /                 X                 X                                                     /                                                                                         /                                   X                                   X                 \                 /                                   X                                   X                 /                 /                                   X                 X                 \                                   /                 X                                   \                                   \                 /                 /                                   /                                   \                                   \                 /                                   /                                                                                                                             /                                   \                 /                 /                                   \                 X                 \                                   \                                                                       X                                   X                                                     X                                                                       \                 /                                   \                 /                 X
CW ---------------/-\-[N1     118m]---\-[N3     150m]-/-\-[N5      62m]---\-[N7     113m]---------------------------------------------------------------------------------------------------------------------------------------------------------------------------------------------------------\-[N31     66m]-/---[N33    117m]-/-\-[N35    138m]-------------------/-\-[N39     51m]-/---[N41     92m]-/-\-[N43     92m]-/-\-[N45   2715m]-------------------------------------/---[N51     71m]-------------------------------------------------------------------------/---[N61     81m]-------------------/-\-[N65     50m]-------------------/-\-[N69    103m]---\-[N71    150m]-/---[N73    113m]-------------------/-\-[N77     57m]-------------------/-\-[N81     87m]-/---[N83    106m]-/---[N85    117m]-------------------/-\-[N89     74m]-/-\-[N91     57m]---\-[N93    150m]-------------------/---[N97     95m]-/-\-[N99     93m]---------------------\-[N103   130m]---------------------\-[N107    67m]-/---[N109    98m]-/---[N111   132m]-------------------/---[N115    53m]---------------------\-[N119    73m]---------------------\-[N123   138m]-/---[N125   114m]-------------------/---[N129    55m]-------------------------------------------------------------------------------------------------------------/---[N143   143m]---------------------\-[N147   114m]-/---[N149    60m]-/---[N151   150m]---------------------\-[N155    71m]-/-\-[N157    98m]---\-[N159   143m]---------------------\-[N163   115m]-------------------------------------------------------/-\-[N171    72m]-------------------/-\-[N175    62m]-------------------------------------/-\-[N181    89m]---------------------------------------------------------\-[N189    98m]-/---[N191   148m]---------------------\-[N195    61m]-/---[N197   137m]-/-\-[N199    71m]- CE
