A I AD AM AN AS AT AX BE BY DO GO HA HE HI HO ID IN IS IT LO MA ME NO OK ON OR OW OX PA PI SO TO UM
UP US WE YO ACE ADO ADS AGE AID AIL AIR ALL ALP ALT AMP AND ANT ANY APE APT ARE ARK ARM ART ASH ASP
ATE AWE AWN BAN BAR BAT BED BEE BET BIN BOA BOB BOO BOW BOX BRA BUG BUN BUR BUT CAB CAN CAP CAR CAT
CHI COL COT COW CUP CUR DEN DEW DOC DON DUN EAT ELL ELM END EON ERA ERG ERR ETA FAN FAR FIN FOX FUR
GAL GAR GEM GOB GUM HAM HAW HAY HEM HEN HER HID HIP HOG HON HOP ICE ICK ILL JAW KEN KEY KIN KIT LAB
LAC LAD LAG LAT LAW LEG LET LIP LIT LOP LOW MAG MAN MAR MAT MAY MES MET MIL MIN MOO MUS NAP NET NIP
NOT NOW NTH NUT OAF OAT OLD ONE ORB ORC ORE OUR PAD PAL PAN PAR PAS PAW PEA PEN PIE PIG PIN POI POO
POP POT RAD RAM RAN RAP RAT RID RIG RIM ROB ROW RUM SAG SEA SET SHE SKY SON SOU SOY SPA SUN SUP TAM
TAN TAP TAR TAT TAX TEA THE TIC TOM TON TOO TOR TRY TUB TUG TUM TUX UGH UMP URN USE WAG WAR WIN WOO
YON ABET ACHE AILS ANTE APES AWES AWNS BALL BAND BATH BEAM BEAN BEEF BERG BILL BIRD BOAT BONE BOOK
BOOM BUFF BUNG BURN BURR BUTT CAGE CAKE CAPS CARE CART CASE CATS CHAR CHIC CORN COST COWS CROW CURT
DENT DOOR DUNG DUST ECRU FALL FARE FISH FLAG FLAK GEMS GOLD GRIM HAIL HAIR HALT HARD HAYS HAZE HELL
HELM HERB HICK HONE HORN INCH ITCH JELL KEYS LACE LADY LAGS LAKE LAND LANE LARK LATE LEST LIME LOAF
LOCK LOLL LOPE LOVE LULL MAID MATE MEAT MESS MILE MILL MOON MOOR MULE MUSE MUSH MUSK MUST NECK NIGH
NOTE PANT PARA PARS PART PAST PAWN PEAS PEND PEST PLAN PLAT POLE POOL PUMP RACK RAIN RAKE RAMP RANG
RAPT RATE READ ROBE ROOM ROVE RUST SAGE SAIL SAND SCAR SEAS SHIP SHOP SLAW SLIP SNIP SNOW SOME SONG
SOUR SPAN SPAR STAR TACK TAIL TAPE TAXI TEAK TEMP TERN THEM THOU TIME TOAD TOMB TONE TOOL TORN VITA
WARD WART WHIR WIND WING WISH WOOD ALPHA ARROW ASCOT BEEFS BREAD BUTTE CABIN CHAIR CHARD CHICK CHOKE
CRUST DOUGH DRAKE ELOPE FINCH FLAGS FLAKE GATOR GLOVE GROVE HAILS HAZEL HONEY HORSE IRATE JELLY
LIMES MILES NIGHT PAWNS PLANE PLATE QUICK RIDGE SCARE SHELL SHORE SPOON STACK STEAK STONE STOOL
TAPES TERRA THORN TOADS TOMBS UTTER WHIRL WINGS ANTHER ASHORE BOOMER BUTTER
