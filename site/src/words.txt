ACED ACES ACID ACTS ADDS AEON AGED AGES AHEM AIDE AIDS AILS AIMS AIRS AIRY AKIN ALAS ALES ALMS ALOE
ALUM AMEN AMID AMPS ANEW ANON ANTE ANTS APED APES APEX APPS ARCH ARCS AREA ARIA ARID ARKS ARMS ARMY
ARTS ARTY ASKS ASPS ATOM ATOP AUNT AVID AWAY AWED AWES AWLS AWRY AXED AXES AXIS AYES
BAAS BABE BABY BACK BADE BAGS BAIL BAIT BAKE BALD BALE BALK BALL BALM BAND BANE BANG BANK BANS BARB
BARD BARE BARK BARN BARS BASE BASH BASK BASS BATH BATS BAWL BAYS BEAD BEAK BEAM BEAN BEAR BEAT BEAU
BECK BEDS BEEF BEEN BEEP BEER BEES BEET BEGS BELL BELT BEND BENT BERG BERM BEST BETA BETS BIAS BIBS
BIDE BIDS BIER BIKE BILE BILK BILL BIND BINS BIRD BITE BITS BLAB BLAH BLED BLEW BLIP BLOB BLOC BLOG
BLOT BLOW BLUE BLUR BOAR BOAS BOAT BOBS BODE BODY BOGS BOIL BOLD BOLL BOLT BOMB BOND BONE BONG BONK
BONY BOOK BOOM BOON BOOR BOOS BOOT BOPS BORE BORN BOSS BOTH BOTS BOUT BOWL BOWS BOXY BOYS BRAD BRAG
BRAN BRAS BRAT BRAY BRED BREW BRIE BRIG BRIM BROW BUCK BUDS BUFF BUGS BULB BULK BULL BUMP BUMS BUNG
BUNK BUNS BUNT BUOY BURG BURL BURN BURP BURR BURY BUSH BUSK BUST BUSY BUTS BUTT BUYS BYES BYTE
CABS CADS CAFE CAGE CAKE CALF CALL CALM CAME CAMP CAMS CANE CANS CANT CAPE CAPS CARB CARD CARE CARP
CARS CART CASE CASH CASK CAST CATS CAVE CAWS CEDE CELL CENT CHAI CHAP CHAR CHAT CHEF CHEW CHIC CHIN
CHIP CHIT CHOP CHOW CHUG CHUM CITE CITY CLAD CLAM CLAN CLAP CLAW CLAY CLEF CLIP CLOD CLOG CLOP CLOT
CLOY CLUB CLUE COAL COAT COAX COBS CODA CODE CODS COED COGS COIF COIL COIN COKE COLA COLD COLT COMA
COMB COME CONE CONK CONS COOK COOL COOP COOS COOT COPE COPS COPY CORD CORE CORK CORN COST COSY COTS
COUP COVE COWL COWS COZY CRAB CRAG CRAM CRAW CRED CREW CRIB CROP CROW CRUD CRUX CUBE CUBS CUDS CUED
CUES CUFF CULL CULT CUPS CURB CURD CURE CURL CURS CURT CUSP CUSS CUTE CUTS CYAN CYST CZAR
DABS DADS DAFT DAIS DALE DAME DAMP DAMS DANK DARE DARK DARN DART DASH DATA DATE DAUB DAWN DAYS DAZE
DEAD DEAF DEAL DEAN DEAR DEBT DECK DEED DEEM DEEP DEER DEFT DEFY DELI DELL DEMO DENS DENT DENY DESK
DEWY DIAL DIBS DICE DIED DIES DIET DIGS DILL DIME DIMS DINE DING DINS DINT DIPS DIRE DIRT DISC DISH
DISK DIVA DIVE DOCK DOCS DOER DOES DOFF DOGS DOLE DOLL DOLT DOME DONE DONS DOOM DOOR DOPE DORK DORM
DORY DOSE DOTE DOTH DOTS DOUR DOVE DOWN DOZE DOZY DRAB DRAG DRAM DRAT DRAW DRAY DREW DRIP DROP DRUB
DRUG DRUM DUAL DUBS DUCK DUCT DUDE DUDS DUEL DUES DUET DUFF DUKE DULL DULY DUMB DUMP DUNE DUNG DUNK
DUOS DUPE DUSK DUST DUTY DYED DYER DYES
EARL EARN EARS EASE EAST EASY EATS EAVE EELS EKED EKES ELKS ELMS ELSE EONS ERAS ERRS EVEN EVER EVES
EWER EWES EXES EYED EYES
FACE FACT FADE FADS FAIL FAIR FAKE FALL FAME FANG FANS FARE FARM FAST FATE FATS FAUN FAUX FAVE FAWN
FAZE FEAR FEAT FEED FEEL FEES FEET FELL FELT FEND FENS FERN FESS FEST FETA FETE FEUD FIAT FIBS FIFE
FIGS FILE FILL FILM FIND FINE FINS FIRE FIRM FIRS FISH FIST FITS FIVE FLAB FLAG FLAK FLAN FLAP FLAT
FLAW FLAX FLAY FLEA FLED FLEE FLEW FLEX FLIP FLIT FLOE FLOG FLOP FLOW FLUB FLUE FLUX FOAL FOAM FOBS
FOES FOGS FOGY FOIL FOLD FOLK FOND FONT FOOD FOOL FOOT FOPS FORD FORE FORK FORM FORT FOUL FOUR FOWL
FOXY FRAY FREE FRET FROG FROM FUEL FULL FUME FUND FUNK FURL FURS FURY FUSE FUSS
GABS GAFF GAGS GAIN GAIT GALA GALE GALL GALS GAME GAMY GANG GAPE GAPS GARB GASH GASP GATE GAVE GAWK
GAZE GEAR GEEK GELS GEMS GENE GENT GERM GETS GHEE GIBE GIFT GIGS GILD GILL GILT GINS GIRD GIRL GIST
GIVE GLAD GLEE GLEN GLIB GLOB GLOP GLOW GLUE GLUG GLUM GLUT GNAT GNAW GNUS GOAD GOAL GOAT GOBS GODS
GOER GOES GOLD GOLF GONE GONG GOOD GOOF GOON GOOP GORE GORY GOSH GOUT GOWN GRAB GRAD GRAM GRAY GREW
GREY GRID GRIM GRIN GRIP GRIT GROG GROW GRUB GUFF GULF GULL GULP GUMS GUNK GUNS GUSH GUST GUTS GUYS
GYMS
HACK HAFT HAGS HAIL HAIR HAKE HALE HALF HALL HALO HALT HAMS HAND HANG HANK HARD HARE HARK HARM HARP
HART HASH HASP HATE HATH HATS HAUL HAVE HAWK HAYS HAZE HAZY HEAD HEAL HEAP HEAR HEAT HECK HEED HEEL
HEFT HEIR HELD HELL HELM HELP HEMP HEMS HENS HERB HERD HERE HERO HERS HEWN HEWS HIDE HIKE HILL HILT
HIND HINT HIPS HIRE HISS HITS HIVE HOAX HOBO HOBS HOCK HOED HOES HOGS HOLD HOLE HOLY HOME HONE HONK
HOOD HOOF HOOK HOOP HOOT HOPE HOPS HORN HOSE HOST HOUR HOVE HOWL HUBS HUED HUES HUFF HUGE HUGS HULA
HULK HULL HUMP HUMS HUNG HUNK HUNT HURL HURT HUSH HUSK HUTS HYPE
IBIS ICED ICES ICKY IDEA IDES IMPS INKS INKY INNS IONS IOTA IRIS IRKS ITEM
JABS JACK JADE JAIL JAMB JAMS JAPE JARS JAVA JAWS JAYS JEEP JEER JELL JERK JEST JETS JIBE JIBS JIGS
JILT JINX JIVE JOBS JOCK JOGS JOIN JOKE JOLT JOTS JOWL JOYS JUGS JUMP JUNK JURY JUST JUTE JUTS
KALE KEEL KEEN KEEP KEGS KELP KEPT KERB KEYS KICK KIDS KILL KILN KILO KILT KIND KING KINK KISS KITE
KITH KITS KNEE KNEW KNIT KNOB KNOT KNOW KOOK
LABS LACE LACK LACY LADS LADY LAGS LAID LAIN LAIR LAKE LAMA LAMB LAME LAMP LAND LANE LANK LAPS LARD
LARK LASH LASS LAST LATE LATH LAUD LAVA LAWN LAWS LAYS LAZE LAZY LEAD LEAF LEAK LEAN LEAP LEEK LEER
LEES LEFT LEGS LEND LENS LENT LESS LEST LETS LICE LICK LIDO LIDS LIED LIEN LIES LIEU LIFE LIFT LIKE
LILT LILY LIMB LIME LIMO LIMP LINE LINK LINT LION LIPS LISP LIST LITE LIVE LOAD LOAF LOAM LOAN LOBE
LOBS LOCH LOCK LOCO LODE LOFT LOGO LOGS LOIN LOLL LONE LONG LOOK LOOM LOON LOOP LOOT LOPE LOPS LORD
LORE LOSE LOSS LOST LOTS LOUD LOUT LOVE LOWS LUCK LUGE LUGS LULL LUMP LUNG LURE LURK LUSH LUST LUTE
LUXE LYRE
MACE MADE MAGE MAGI MAID MAIL MAIM MAIN MAKE MALE MALL MALT MAMA MANE MANS MANY MAPS MARE MARK MARS
MART MASH MASK MASS MAST MATE MATH MATS MAUL MAWS MAXI MAZE MEAD MEAL MEAN MEAT MEEK MEET MELD MELT
MEME MEMO MEND MENU MERE MESA MESH MESS META METE MEWL MEWS MICA MICE MIEN MILD MILE MILK MILL MIME
MIND MINE MINI MINK MINT MINX MIRE MISO MISS MIST MITE MITT MOAN MOAT MOBS MOCK MODE MODS MOLD MOLE
MOLT MOMS MONK MOOD MOON MOOR MOOS MOOT MOPE MOPS MORE MORN MOSS MOST MOTE MOTH MOVE MOWN MOWS MUCH
MUCK MUDS MUFF MUGS MULE MULL MUMS MURK MUSE MUSH MUSK MUSS MUST MUTE MUTT MYTH
NABS NAGS NAIL NAME NAPE NAPS NARY NAVE NAVY NAYS NEAR NEAT NECK NEED NEON NERD NEST NETS NEWS NEWT
NEXT NIBS NICE NICK NINE NIPS NITS NODE NODS NONE NOOK NOON NOPE NORM NOSE NOSH NOSY NOTE NOUN NUBS
NUDE NUKE NULL NUMB NUNS NUTS
OAFS OAKS OARS OATH OATS ODDS ODES OILS OILY OINK OMEN ONES ONLY ONUS OOPS OOZE OOZY OPEN OPTS OPUS
ORBS ORES OUCH OURS OUST OUTS OVEN OVER OWED OWES OWLS OWNS OXEN
PACE PACK PACT PADS PAGE PAID PAIL PAIN PAIR PALE PALL PALM PALS PANE PANG PANS PANT PAPA PARE PARK
PARS PART PASS PAST PATE PATH PATS PAVE PAWN PAWS PAYS PEAK PEAL PEAR PEAS PEAT PECK PEEK PEEL PEEP
PEER PEGS PELT PENS PENT PEON PERK PERM PERT PESO PEST PETS PEWS PHEW PICK PICS PIED PIER PIES PIGS
PIKE PILE PILL PINE PING PINK PINS PINT PIPE PIPS PITA PITH PITS PITY PLAN PLAY PLEA PLED PLOD PLOP
PLOT PLOW PLOY PLUG PLUM PLUS POCK PODS POEM POET POKE POKY POLE POLL POLO POMP POND PONY POOF POOL
POOR POPE POPS PORE PORK PORT POSE POSH POST POSY POTS POUR POUT PRAM PRAY PREP PREY PRIG PRIM PROD
PROM PROP PROS PROW PUBS PUCE PUCK PUFF PUGS PULL PULP PUMA PUMP PUNK PUNS PUNT PUNY PUPA PUPS PURE
PURL PURR PUSH PUTS PUTT PYRE
QUAD QUAY QUID QUIP QUIT QUIZ
RACE RACK RACY RAFT RAGE RAGS RAID RAIL RAIN RAKE RAMP RAMS RANG RANK RANT RAPS RAPT RARE RASH RASP
RATE RATS RAVE RAYS RAZE READ REAL REAM REAP REAR REDO REDS REED REEF REEK REEL REFS REIN REND RENT
REPS REST REVS RIBS RICE RICH RICK RIDE RIDS RIFE RIFF RIFT RIGS RILE RILL RIME RIMS RIND RING RINK
RIOT RIPE RIPS RISE RISK RITE ROAD ROAM ROAN ROAR ROBE ROBS ROCK RODE RODS ROES ROIL ROLE ROLL ROMP
ROOF ROOK ROOM ROOT ROPE ROPY ROSE ROSY ROTA ROTE ROTS ROUT ROUX ROVE ROWS RUBE RUBS RUBY RUCK RUDE
RUED RUES RUFF RUGS RUIN RULE RUMP RUMS RUNE RUNG RUNS RUNT RUSE RUSH RUSK RUST RUTS
SACK SACS SAFE SAGA SAGE SAGO SAGS SAID SAIL SAKE SALE SALT SAME SAND SANE SANG SANK SAPS SASH SASS
SATE SAVE SAWN SAWS SAYS SCAB SCAM SCAN SCAR SCAT SCOW SCUD SCUM SEAL SEAM SEAR SEAS SEAT SECT SEED
SEEK SEEM SEEN SEEP SEER SEES SELF SELL SEND SENT SERF SETS SEWN SEWS SHAH SHAM SHED SHIM SHIN SHIP
SHOD SHOE SHOO SHOP SHOT SHOW SHUN SHUT SICK SIDE SIFT SILK SILL SILO SILT SINE SING SINK SINS SIPS
SIRE SIRS SITE SITS SIZE SKEW SKID SKIM SKIN SKIP SKIS SKIT SLAB SLAG SLAM SLAP SLAT SLAW SLAY SLED
SLEW SLID SLIM SLIP SLIT SLOB SLOE SLOG SLOP SLOT SLOW SLUG SLUM SLUR SMOG SMUG SNAG SNAP SNIP SNOB
SNOT SNOW SNUB SNUG SOAK SOAP SOAR SOBS SOCK SODA SODS SOFA SOFT SOIL SOLD SOLE SOLO SOME SONG SONS
SOON SOOT SOPS SORE SORT SOUK SOUL SOUP SOUR SOWN SOWS SOYA SPAM SPAN SPAR SPAS SPAT SPAY SPEC SPED
SPEW SPIN SPIT SPOT SPRY SPUD SPUN SPUR STAB STAG STAR STAY STEM STEP STEW STIR STOP STOW STUB STUD
STUN SUBS SUCH SUCK SUDS SUED SUES SUET SUIT SULK SUMO SUMP SUMS SUNG SUNK SUNS SUPS SURE SURF SWAB
SWAG SWAM SWAN SWAP SWAT SWAY SWIG SWIM SWUM
TABS TACK TACO TACT TAGS TAIL TAKE TALC TALE TALK TALL TAME TAMP TANG TANK TANS TAPE TAPS TARE TARN
TARO TARP TARS TART TASK TAUT TAXI TEAK TEAL TEAM TEAR TEAS TEAT TEED TEEM TEEN TEES TELL TEMP TEND
TENS TENT TERM TERN TEST TEXT THAN THAT THAW THEE THEM THEN THEY THIN THIS THUD THUG THUS TICK TICS
TIDE TIDY TIED TIER TIES TIFF TILE TILL TILT TIME TINE TINS TINT TINY TIPS TIRE TOAD TOED TOES TOGA
TOGS TOIL TOLD TOLL TOMB TOME TONE TONG TONS TOOK TOOL TOOT TOPS TORE TORN TORT TOSS TOTE TOTS TOUR
TOUT TOWN TOWS TOYS TRAM TRAP TRAY TREE TREK TRIM TRIO TRIP TROD TROT TRUE TSAR TUBA TUBE TUBS TUCK
TUGS TUNA TUNE TURF TURN TUSK TWEE TWIG TWIN TWIT TYKE TYPE TYPO TYRE
UNIT
VAIN VALE VAMP VANE VANS VARY VASE VAST VATS VEAL VEER VEIL VEIN VEND VENT VERB VERY VEST VETO VETS
VIAL VIBE VICE VIED VIES VIEW VILE VINE VIOL VISA VISE VOLE VOLT VOTE VOWS
WADE WADS WAFT WAGE WAGS WAIF WAIL WAIT WAKE WALK WALL WAND WANE WANT WARD WARE WARM WARN WARP WARS
WART WARY WASH WASP WATT WAVE WAVY WAXY WAYS WEAK WEAL WEAN WEAR WEBS WEDS WEED WEEK WEEP WEFT WEIR
WELD WELL WELT WEND WENT WEPT WERE WEST WETS WHAM WHAT WHEE WHEN WHET WHEW WHEY WHIM WHIP WHIR WHIT
WHIZ WHOA WHOM WICK WIDE WIFE WIGS WILD WILE WILL WILT WILY WIMP WIND WINE WING WINK WINS WIPE WIRE
WIRY WISE WISH WISP WITH WITS WOES WOKE WOKS WOLF WOMB WONT WOOD WOOF WOOL WOOS WORD WORE WORK WORM
WORN WOVE WOWS WRAP WREN WRIT
YAKS YAMS YANK YAPS YARD YARN YAWL YAWN YAWS YEAH YEAR YEAS YELL YELP YENS YEWS YIPS YOGA YOGI YOKE
YOLK YORE YOUR YOWL YUCK YULE YURT
ZAGS ZANY ZAPS ZEAL ZERO ZEST ZIGS ZINC ZING ZIPS ZITS ZONE ZOOM ZOOS
