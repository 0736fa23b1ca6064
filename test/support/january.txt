SANE SAME SOME; CUDS MUDS MUSS; - SEAS SPAS SPAM; MOMS MUMS RUMS RUGS; SWIG SWAG SWAM SHAM SPAM
SANE - SALE; DART PART PAST; - MEAN MEAT SEAT; MISS - MIST MITT; - DEAF DEAD DEED TEED
BAND BEND BIND; WIND WINE WANE; MESS MEWS SEWS; - WEND WIND WINE; BRAN BRAS BIAS BIBS
SANE - SALE; PEAL PEAS PENS; MALT MALE VALE VASE; FLED FEED FEES FENS; RUGS RUES SUES SEES -
SANK SUNK BUNK BONK; BUSK BUNK BANK; DORK DARK DANK SANK; MUSS MUMS SUMS SUNS SUNK; - - - SUNK SANK
- - BAND; BRAS BAAS BANS; HEED HERD - HERE; BEAK BECK BACK JACK; - BOND BEND REND REED
SANE - SALE; WEND BEND BAND; - DART DARN WARN; BRAS ERAS ERRS EARS; BEEN SEEN SEWN SAWN SAWS
BAND BARD -; - RUGS RUNS; CATS MATS - MARS; SPED SEED SLED SLID SAID; HALT - - HART DART
SANK SUNK BUNK BONK; WEND WENT WANT; - MEAN MEAT SEAT; - WRIT WAIT WANT; SWIG SWIM SKIM SKIN
SANE - SALE; - FEED FEND; YEAS SEAS SEWS SAWS; KEEL KEEP WEEP WEED; SWIG SWAG SWAM - -
- BAND BARD; PEAT PERT PART; DUCK - DECK -; BEAK PEAK - PECK; FORK - PORK PARK PARE
- - BAND; - BRAS BAAS; FLAY FRAY BRAY BRAT; DEAF DEAL MEAL ZEAL; PINT - PANT PANE WANE
- - BAND; BUST - BUNT; SLAG SLAM SPAM SPAT; SEAS TEAS TENS TANS; SWIG SWAG SWAB - STAB
SAID SAIL BAIL BALL; PUNK PINK PINE PANE; RAMS RAMP - RASP; LEAK TEAK PEAK PEAS PENS; MURK - MARK PARK PART
SANE SAME SOME; BUDS BUNS BANS; MESS MEWS PEWS PENS; PLOP PROP PREP PEEP PEEK; LEAN LEAK PEAK PEAS PENS
WAND - WIND; MOOS MOOD FOOD; - SODS - SOWS; SPED SEED SEND; FLEW FLOW BLOW BLOT BOOT BOOS
SANE SINE SIRE SORE; DIRE FIRE FORE BORE; - RATS ROTS JOTS; MOBS JOBS JOTS JUTS; TWIN TWIG SWIG SWAG SWAT
- - BAND; HINT HIND HAND; - BATS BAAS -; WEND - WAND WANT; - - - TWIN THIN
- - BAND; BEAD BEND BAND; - RUCK RICK RINK; BRAD BEAD MEAD MEND; - - BANE WANE WAND
SANK SACK BACK BALK; DUCT DUCK PUCK; DINT PINT PANT PAST; BEAN DEAN - DEAD; - - SLAP SLAT SCAT
SANE - SALE; SUCK SACK HACK; HUNK HANK HACK HOCK; SEED SEES SEWS SAWS; BEEN KEEN SEEN SEWN SEWS
- SEND BEND; HUNK HANK HAWK; - HUNK - HONK; - - FLED FEED; - DEAN DEAD DEED FEED
SEND FEND FOND; PUNK PUNT RUNT RANT; - - - FORM; - MASS MARS MARK; COOK BOOK BOON MOON MOOS
- BAND BARD; - HOOT HOST; - STAB STAR; BEAD BEND BIND HIND; - - TAGS TARS TART
- BAND BARD; BUNK BUSK BUSH BASH; YEAS YEWS YAWS CAWS; - PEEK PECK POCK; DORK DOCK POCK PICK PICS
BAND BARD -; DART PART PAST; SLAY SWAY SWAT SEAT; DEAF - DEAD READ; STAB STAR SEAR SEAS
SANE SINE SIRE SORE; SUNS PUNS PINS; - CORD CARD CARE; BEAN BEAD READ REND; - SLAY STAY STAR SCAR
- SEND BEND; - WEND BEND; - - PEAR HEAR; BEAD BEND BAND BANE; TWIN - - - THIN
- SEND BEND; SUCK SACK HACK; BEAM SEAM SCAM SCAN; PENS PINS PINE NINE; TWIN - THIN CHIN
- - BAND; RUGS RUNS SUNS; - STAB - -; BOSS - - BASS; BATS BANS BAND SAND
BAND BALD; BUST BUSK BUNK; CLAD - - GLAD; - FLED FEED FEUD; DUCK DUNK BUNK BANK BAND
