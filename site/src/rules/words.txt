ABACK ABATE ABBEY ABBEYS ABIDE ABIDED ABIDES ABLAZE ABLE ABLY ABOARD ABOUND ABOUT ABOVE ABROAD
ABRUPT ABSENT ABSORB ABSURD ABUZZ ABYSS ACCENT ACCEPT ACCESS ACCORD ACCUSE ACE ACED ACES ACHE ACHED
ACHES ACHING ACID ACIDS ACING ACORN ACORNS ACRE ACRES ACRID ACROSS ACT ACTED ACTING ACTION ACTIVE
ACTOR ACTORS ACTS ACTUAL ACUTE ADAGE ADAPT ADAPTS ADD ADDED ADDER ADDERS ADDING ADDS ADEPT ADHERE
ADJUST ADMIRE ADMIT ADMITS ADO ADOBE ADOPT ADOPTS ADORE ADORED ADORES ADORN ADRIFT ADULT ADULTS
ADVENT ADVERB ADVICE ADVISE AERIAL AFAR AFFAIR AFFECT AFFIRM AFFORD AFIELD AFLAME AFLOAT AFOOT
AFRAID AFT AFTER AGAIN AGE AGED AGENCY AGENDA AGENT AGENTS AGES AGHAST AGILE AGING AGLOW AGO AGOG
AGONY AGREE AGREED AGREES AHA AHEAD AHOY AID AIDED AIDING AIDS AIL AILED AILING AILS AIM AIMED
AIMING AIMS AIR AIRED AIRILY AIRING AIRS AIRWAY AIRY AISLE AISLES AJAR AKIN ALARM ALARMS ALAS ALBUM
ALBUMS ALCOVE ALE ALERT ALERTS ALGAE ALIAS ALIBI ALIBIS ALIEN ALIENS ALIGHT ALIGN ALIGNS ALIKE ALIVE
ALL ALLEGE ALLEY ALLEYS ALLIED ALLIES ALLOW ALLOWS ALLOY ALLOYS ALLURE ALLY ALMOND ALMOST ALOE ALOES
ALOFT ALONE ALONG ALOOF ALOUD ALPACA ALPHA ALPINE ALSO ALTAR ALTARS ALTER ALTERS ALTO ALTOS ALWAYS
AMAZE AMAZED AMAZES AMBER AMBLE AMBLED AMBLES AMEND AMENDS AMID AMISS AMITY AMOEBA AMONG AMOUNT
AMPLE AMPLY AMULET AMUSE AMUSED AMUSES ANALOG ANCHOR AND ANEMIA ANEW ANGEL ANGELS ANGER ANGERS ANGLE
ANGLES ANGRY ANGST ANIMAL ANKLE ANKLES ANNEX ANNOY ANNOYS ANNUAL ANOINT ANSWER ANT ANTHEM ANTIC
ANTLER ANTS ANVIL ANVILS ANY ANYHOW ANYONE ANYWAY APART APATHY APE APES APEX APIECE APPEAL APPEAR
APPLE APPLES APPLY APRON APRONS APT ARC ARCADE ARCANE ARCED ARCH ARCHED ARCHER ARCHES ARCING ARCS
ARCTIC ARDENT ARE AREA AREAS ARENA ARENAS ARGUE ARGUED ARGUES ARIA ARIAS ARID ARISE ARM ARMADA ARMED
ARMFUL ARMIES ARMING ARMORY ARMS ARMY AROMA AROMAS AROSE AROUND ARRAY ARRAYS ARREST ARRIVE ARROW
ARROWS ART ARTERY ARTFUL ARTIST ARTS ASCEND ASCENT ASH ASHEN ASHES ASHORE ASHY ASIDE ASIDES ASK
ASKED ASKEW ASKING ASKS ASLEEP ASPECT ASPEN ASPENS ASPIRE ASSENT ASSERT ASSESS ASSET ASSETS ASSIGN
ASSIST ASSUME ASSURE ASTRAL ASTRAY ASTUTE ASYLUM ATE ATLAS ATOM ATOMIC ATOMS ATONE ATOP ATTACH
ATTACK ATTAIN ATTEND ATTIC ATTICS ATTIRE AUBURN AUDIO AUDIT AUDITS AUGUST AUNT AUNTS AURA AURAS
AUTHOR AUTO AUTOS AUTUMN AVAIL AVATAR AVENGE AVENUE AVERT AVERTS AVIAN AVIARY AVID AVOID AVOIDS
AWAIT AWAITS AWAKE AWAKEN AWAKES AWARD AWARDS AWARE AWASH AWAY AWE AWED AWES AWFUL AWHILE AWING
AWNING AWOKE AWRY AXE AXED AXES AXIAL AXING AXIOM AXIS AXLE AXLES AZALEA AZURE
BABBLE BABIES BABOON BABY BACK BACKED BACKS BACKUP BACON BAD BADGE BADGER BADGES BADLY BAFFLE BAG
BAGEL BAGELS BAGGED BAGGY BAGS BAIL BAILED BAILS BAIT BAITED BAITS BAKE BAKED BAKER BAKERS BAKERY
BAKES BAKING BALD BALE BALES BALL BALLAD BALLET BALLOT BALLS BALM BALMS BALMY BALSA BAMBOO BAN BANAL
BANANA BAND BANDIT BANDS BANE BANG BANGED BANGS BANISH BANJO BANJOS BANK BANKED BANKER BANKS BANNED
BANNER BANS BANTER BAR BARB BARBER BARBS BARD BARDS BARE BARED BARELY BARES BARGE BARGES BARING BARK
BARKED BARKS BARLEY BARN BARNS BARON BARONS BARRED BARREL BARREN BARS BARTER BASALT BASE BASED BASES
BASH BASHED BASHES BASIC BASIL BASIN BASING BASINS BASIS BASK BASKED BASKET BASKS BASS BASTE BASTED
BASTES BAT BATCH BATH BATHE BATHED BATHES BATHS BATON BATONS BATS BATTED BATTER BATTLE BATTY BAUBLE
BAWL BAWLED BAWLS BAY BAYOU BAYOUS BAYS BAZAAR BEACH BEACON BEAD BEADS BEADY BEAGLE BEAK BEAKER
BEAKS BEAM BEAMED BEAMS BEAN BEANS BEAR BEARD BEARDS BEARS BEAST BEASTS BEAT BEATEN BEATS BEAUTY
BEAVER BECAME BECKON BECOME BED BEDBUG BEDS BEE BEECH BEEF BEEFY BEEN BEEP BEEPED BEEPS BEER BEERS
BEES BEET BEETLE BEETS BEFALL BEFIT BEFORE BEG BEGAN BEGGAR BEGGED BEGIN BEGINS BEGS BEGUN BEHALF
BEHAVE BEHIND BEHOLD BEIGE BEING BEINGS BELCH BELIEF BELL BELLOW BELLS BELLY BELONG BELOW BELT BELTS
BENCH BEND BENDS BENDY BENIGN BENT BERRY BERTH BERTHS BESET BESIDE BEST BESTOW BET BETRAY BETS
BETTER BEVEL BEVELS BEVY BEWARE BEYOND BIAS BIB BIBS BICKER BID BIDS BIG BIGGER BIKE BIKER BIKERS
BIKES BILL BILLED BILLOW BILLS BIN BINARY BIND BINDER BINDS BINGO BINS BIRCH BIRD BIRDS BIRTH BIRTHS
BISHOP BISON BIT BITE BITES BITING BITS BITTEN BITTER BLACK BLADE BLADES BLAME BLAMED BLAMES BLAND
BLANK BLANKS BLARE BLARED BLARES BLAST BLASTS BLAZE BLAZED BLAZER BLAZES BLEACH BLEAK BLEARY BLEAT
BLEATS BLEED BLEEDS BLEND BLENDS BLESS BLEW BLIGHT BLIMP BLIMPS BLIND BLINK BLINKS BLIP BLIPS BLISS
BLITHE BLITZ BLOB BLOBS BLOCK BLOCKS BLOND BLONDE BLOOD BLOODY BLOOM BLOOMS BLOT BLOTCH BLOTS BLOUSE
BLOW BLOWER BLOWN BLOWS BLUE BLUES BLUFF BLUFFS BLUNT BLUR BLURRY BLURS BLURT BLURTS BLUSH BOA BOAR
BOARD BOARDS BOARS BOAS BOAST BOASTS BOAT BOATS BOB BOBBED BOBBIN BOBCAT BOBS BODIES BODILY BODY BOG
BOGGLE BOGGY BOGS BOGUS BOIL BOILED BOILER BOILS BOLD BOLDLY BOLT BOLTED BOLTS BOMB BOMBS BONBON
BOND BONDED BONDS BONE BONES BONNET BONSAI BONUS BONY BOO BOOK BOOKED BOOKS BOOM BOOMED BOOMS BOON
BOONS BOOST BOOSTS BOOT BOOTED BOOTH BOOTHS BOOTS BOP BOPPED BOPS BORDER BORE BORED BORES BORING
BORN BORNE BORROW BOSS BOSSED BOSSES BOSSY BOTANY BOTH BOTHER BOTTLE BOTTOM BOUGH BOUGHS BOUGHT
BOUNCE BOUNCY BOUND BOUNDS BOUNTY BOUT BOUTS BOVINE BOW BOWED BOWING BOWL BOWLER BOWLS BOWS BOX
BOXED BOXER BOXERS BOXES BOXING BOY BOYS BRACE BRACED BRACES BRAG BRAGS BRAID BRAIDS BRAIN BRAINS
BRAINY BRAKE BRAKED BRAKES BRAN BRANCH BRAND BRANDS BRANDY BRANS BRASH BRASS BRAT BRATS BRAVE BRAVED
BRAVES BRAWL BRAWLS BRAWN BRAWNY BRAZEN BREACH BREAD BREADS BREAK BREAKS BREATH BRED BREED BREEDS
BREEZE BREEZY BREW BREWED BREWS BRIAR BRIARS BRIBE BRIBES BRICK BRICKS BRIDE BRIDES BRIDGE BRIDLE
BRIEF BRIEFS BRIGHT BRIM BRIMS BRINE BRING BRINGS BRINK BRINKS BRINY BRISK BROAD BROIL BROILS BROKE
BROKEN BRONCO BRONZE BROOCH BROOD BROODS BROOK BROOKS BROOM BROOMS BROTH BROTHS BROW BROWN BROWNS
BROWS BROWSE BRUISE BRUNCH BRUNT BRUSH BRUTAL BRUTE BRUTES BUBBLE BUBBLY BUCK BUCKED BUCKET BUCKLE
BUCKS BUD BUDDED BUDDY BUDGE BUDGED BUDGES BUDGET BUDS BUFFER BUFFET BUG BUGGED BUGGY BUGLE BUGLER
BUGLES BUGS BUILD BUILDS BUILT BULB BULBS BULGE BULGED BULGES BULK BULKY BULL BULLS BULLY BUMBLE
BUMP BUMPED BUMPER BUMPS BUMPY BUN BUNCH BUNDLE BUNGLE BUNK BUNKER BUNKS BUNNY BUNS BUOY BUOYS
BURDEN BUREAU BURGER BURIAL BURIED BURIES BURLAP BURLY BURN BURNED BURNER BURNS BURNT BURP BURPED
BURPS BURROW BURST BURSTS BURY BUS BUSES BUSH BUSHEL BUSHES BUSHY BUSILY BUST BUSTED BUSTLE BUSTS
BUSY BUT BUTLER BUTTER BUTTON BUY BUYER BUYERS BUYING BUYS BUZZ BUZZED BUZZER BUZZES BYE BYGONE
BYPASS BYTE BYTES
CAB CABIN CABINS CABLE CABLES CABS CACAO CACHE CACHES CACKLE CACTI CACTUS CADET CADETS CAFE CAFES
CAGE CAGED CAGES CAGEY CAGING CAIRN CAIRNS CAKE CAKES CALF CALICO CALL CALLED CALLS CALLUS CALM
CALMED CALMER CALMLY CALMS CALVES CAME CAMEL CAMELS CAMERA CAMP CAMPED CAMPER CAMPS CAMPUS CAN CANAL
CANALS CANARY CANCEL CANDID CANDLE CANDY CANE CANES CANINE CANNON CANNOT CANNY CANOE CANOES CANOPY
CANS CANTER CANVAS CANYON CAP CAPE CAPER CAPERS CAPES CAPPED CAPS CAPTOR CAR CARBON CARD CARDS CARE
CARED CAREER CARES CARESS CARGO CARGOS CARING CAROL CAROLS CARP CARPET CARROT CARRY CARS CART CARTED
CARTON CARTS CARVE CARVED CARVES CASE CASES CASH CASHED CASHES CASHEW CASINO CASK CASKS CAST CASTLE
CASTS CASUAL CAT CATCH CATCHY CATNIP CATS CATTLE CATTY CAUGHT CAUSE CAUSED CAUSES CAVE CAVED CAVERN
CAVES CAVIAR CAVING CAVITY CEASE CEASED CEASES CEDAR CEDARS CELERY CELL CELLAR CELLO CELLOS CELLS
CEMENT CENSOR CENSUS CENT CENTER CENTS CEREAL CHAIN CHAINS CHAIR CHAIRS CHALET CHALK CHALKS CHALKY
CHAMP CHAMPS CHANCE CHANGE CHANT CHANTS CHAOS CHAP CHAPEL CHAPS CHARGE CHARM CHARMS CHART CHARTS
CHASE CHASED CHASES CHASM CHASMS CHAT CHATS CHATTY CHEAP CHEAT CHEATS CHECK CHECKS CHEEK CHEEKS
CHEEKY CHEER CHEERS CHEERY CHEESE CHEF CHEFS CHERRY CHERUB CHESS CHEST CHESTS CHEW CHEWED CHEWS
CHEWY CHIC CHICK CHICKS CHIEF CHIEFS CHILD CHILI CHILL CHILLS CHILLY CHIME CHIMED CHIMES CHIN CHINA
CHINS CHIP CHIPS CHIRP CHIRPS CHISEL CHIVE CHOICE CHOIR CHOIRS CHOKE CHOKED CHOKES CHOMP CHOMPS
CHOOSE CHOP CHOPPY CHOPS CHORD CHORDS CHORE CHORES CHORUS CHOSE CHOSEN CHROME CHUBBY CHUCK CHUCKS
CHUM CHUMS CHUNK CHUNKS CHUNKY CHURCH CHURN CHURNS CHUTE CHUTES CICADA CIDER CIDERS CINCH CINDER
CINEMA CIPHER CIRCLE CIRCUS CITE CITED CITES CITIES CITING CITRUS CITY CIVIC CIVIL CLAIM CLAIMS CLAM
CLAMMY CLAMP CLAMPS CLAMS CLAN CLANG CLANGS CLANK CLANKS CLANS CLAP CLAPS CLASH CLASP CLASPS CLASS
CLASSY CLAUSE CLAW CLAWED CLAWS CLAY CLAYS CLEAN CLEANS CLEAR CLEARS CLEAT CLEATS CLEAVE CLEFT
CLEFTS CLENCH CLERGY CLERK CLERKS CLEVER CLICK CLICKS CLIENT CLIFF CLIFFS CLIMB CLIMBS CLINCH CLING
CLINGS CLINIC CLIP CLIPS CLIQUE CLOAK CLOAKS CLOCK CLOCKS CLOD CLODS CLOG CLOGS CLONE CLONED CLONES
CLOSE CLOSED CLOSER CLOSES CLOSET CLOT CLOTH CLOTHE CLOTHS CLOTS CLOUD CLOUDS CLOUDY CLOVE CLOVER
CLOVES CLOWN CLOWNS CLUB CLUBS CLUE CLUED CLUES CLUING CLUMP CLUMPS CLUMSY CLUTCH COACH COAL COALS
COARSE COAST COASTS COAT COATED COATS COAX COAXED COAXES COB COBALT COBBLE COBRA COBRAS COBS COBWEB
COCOA COCOON COD CODE CODED CODES CODING CODS COFFEE COFFER COFFIN COG COGS COIL COILED COILS COIN
COINED COINS COLA COLAS COLD COLDER COLDLY COLDS COLLAR COLLIE COLONY COLOR COLT COLTS COLUMN COMB
COMBAT COMBED COMBS COME COMEDY COMES COMET COMETS COMFY COMIC COMICS COMING COMMA COMMAS COMMIT
COMMON COMPEL COMPLY CON CONCUR CONDOR CONE CONES CONFER CONNED CONS CONVEX CONVEY CONVOY COO COOK
COOKED COOKIE COOKS COOL COOLED COOLER COOLLY COOLS COPE COPED COPES COPIED COPIES COPING COPPER
COPY CORAL CORALS CORD CORDS CORE CORES CORK CORKED CORKS CORN CORNER CORNET CORNS CORNY CORRAL
COSMIC COSMOS COST COSTLY COSTS COT COTS COTTON COUCH COUGAR COUGH COUGHS COULD COUNT COUNTS COUNTY
COUPLE COUPON COURSE COURT COURTS COUSIN COVE COVEN COVENS COVER COVERS COVES COW COWARD COWBOY COWS
COY COYOTE COZY CRAB CRABBY CRABS CRACK CRACKS CRADLE CRAFT CRAFTS CRAFTY CRAG CRAGGY CRAGS CRAM
CRAMS CRANE CRANED CRANES CRANK CRANKS CRANKY CRANNY CRASH CRASS CRATE CRATER CRATES CRAVE CRAVED
CRAVES CRAWL CRAWLS CRAYON CRAZE CRAZES CRAZY CREAK CREAKS CREAKY CREAM CREAMS CREAMY CREASE CREATE
CREDIT CREED CREEDS CREEK CREEKS CREEP CREEPS CREEPY CREPT CREST CRESTS CREW CREWS CRIB CRIBS CRIED
CRIES CRIME CRIMES CRINGE CRISIS CRISP CRISPS CRISPY CRITIC CROAK CROAKS CROCUS CROOK CROOKS CROP
CROPS CROSS CROUCH CROW CROWD CROWDS CROWED CROWN CROWNS CROWS CRUDE CRUEL CRUISE CRUMB CRUMBS
CRUNCH CRUSH CRUST CRUSTS CRUSTY CRUTCH CRY CRYING CRYPT CRYPTS CUB CUBE CUBES CUBIC CUBIT CUBITS
CUBS CUCKOO CUD CUDDLE CUDDLY CUDGEL CUE CUED CUES CUFF CUFFS CUING CULT CULTS CUMIN CUP CUPPED CUPS
CURB CURBED CURBS CURD CURDS CURE CURED CURES CURFEW CURING CURL CURLED CURLS CURLY CURRY CURSE
CURSED CURSES CURSOR CURT CURTSY CURVE CURVED CURVES CURVY CUSHY CUSP CUSPS CUSTOM CUT CUTE CUTEST
CUTLET CUTS CUTTER CYCLE CYCLED CYCLES CYGNET CYMBAL
DAB DABBED DABBLE DABS DAD DAFT DAGGER DAHLIA DAILY DAINTY DAIRY DAISY DALE DALES DAM DAMAGE DAME
DAMES DAMMED DAMP DAMPEN DAMPER DAMS DAMSEL DANCE DANCED DANCER DANCES DANDY DANGER DANGLE DANK
DAPPER DAPPLE DARE DARED DARES DARING DARK DARKEN DARKER DARKLY DARN DARNED DARNS DART DARTED DARTS
DASH DASHED DASHES DATA DATE DATED DATES DATING DAWN DAWNED DAWNS DAY DAYS DAZE DAZED DAZES DAZING
DAZZLE DEAD DEADLY DEAF DEAFEN DEAL DEALER DEALS DEALT DEAN DEANS DEAR DEARLY DEARS DEATH DEBATE
DEBIT DEBITS DEBRIS DEBT DEBTS DEBUT DEBUTS DECADE DECAY DECAYS DECEIT DECENT DECIDE DECK DECKED
DECKS DECODE DECOR DECOY DECOYS DECREE DEDUCE DEDUCT DEED DEEDS DEEM DEEMED DEEMS DEEP DEEPEN DEEPER
DEEPLY DEER DEFEAT DEFECT DEFEND DEFIED DEFIES DEFINE DEFT DEFTLY DEFY DEGREE DEITY DELAY DELAYS
DELETE DELL DELLS DELTA DELTAS DELUGE DELUXE DELVE DELVED DELVES DEMAND DEMISE DEMO DEMON DEMONS
DEMOS DEMURE DEN DENIAL DENIED DENIES DENIM DENOTE DENS DENSE DENT DENTAL DENTED DENTS DENY DEPART
DEPEND DEPICT DEPLOY DEPOT DEPOTS DEPTH DEPTHS DEPUTY DERAIL DERIVE DESERT DESIGN DESIRE DESK DESKS
DETACH DETAIL DETAIN DETECT DETER DETERS DETEST DETOUR DEVICE DEVIL DEVILS DEVISE DEVOTE DEVOUR
DEVOUT DEW DEWLAP DEWY DIAL DIALED DIALS DIARY DICE DICED DICES DICEY DICING DID DIE DIED DIES DIET
DIETS DIFFER DIG DIGEST DIGIT DIGITS DIGS DILUTE DIM DIME DIMES DIMLY DIMMED DIMMER DIMPLE DIMS DIN
DINE DINED DINER DINERS DINES DINGHY DINGY DINING DINNED DINNER DINS DIP DIPPED DIPPER DIPS DIRE
DIRECT DIRT DIRTY DISARM DISC DISCO DISCOS DISCS DISH DISHES DISK DISKS DISMAL DISMAY DITCH DIVA
DIVAS DIVE DIVED DIVER DIVERS DIVERT DIVES DIVIDE DIVINE DIVING DIZZY DOCILE DOCK DOCKED DOCKS
DOCTOR DODGE DODGED DODGES DODO DODOS DOE DOES DOG DOGS DOING DOLL DOLLAR DOLLOP DOLLS DOMAIN DOME
DOMES DOMINO DON DONATE DONE DONKEY DONNED DONOR DONORS DONS DOODLE DOOM DOOMS DOOR DOORS DOSE DOSED
DOSES DOSING DOT DOTE DOTED DOTES DOTING DOTS DOTTED DOUBLE DOUBLY DOUBT DOUBTS DOUGH DOUR DOUSE
DOUSED DOUSES DOVE DOVES DOWN DOWNY DOZE DOZED DOZEN DOZENS DOZES DOZING DRAB DRAFT DRAFTS DRAG
DRAGON DRAGS DRAIN DRAINS DRAKE DRAKES DRAMA DRAMAS DRANK DRAPE DRAPED DRAPES DRAW DRAWER DRAWL
DRAWN DRAWS DREAD DREADS DREAM DREAMS DREAMY DREARY DREDGE DRENCH DRESS DREW DRIED DRIER DRIES DRIFT
DRIFTS DRILL DRILLS DRILY DRINK DRINKS DRIP DRIPS DRIVE DRIVEL DRIVEN DRIVER DRIVES DROLL DRONE
DRONED DRONES DROOL DROOLS DROOP DROOPS DROP DROPS DROVE DROWN DROWNS DROWSY DRUG DRUGS DRUID DRUIDS
DRUM DRUMS DRY DRYER DRYERS DRYING DUAL DUB DUBBED DUBS DUCK DUCKED DUCKS DUCT DUCTS DUD DUDE DUDES
DUE DUEL DUELED DUELS DUES DUET DUETS DUG DUGOUT DUKE DUKES DULL DULY DUMMY DUMP DUMPED DUMPS DUMPY
DUNE DUNES DUNK DUNKED DUNKS DUO DUOS DUPE DUPED DUPES DUPING DUPLEX DURING DUSK DUSKY DUST DUSTED
DUSTER DUSTS DUSTY DUTIES DUTY DWARF DWARFS DWELL DWELLS DWELT DYE DYED DYEING DYES DYING DYNAMO
EACH EAGER EAGLE EAGLES EAR EARFUL EARL EARLS EARLY EARN EARNED EARNS EARS EARTH EARTHY EARWIG EASE
EASED EASEL EASELS EASES EASIER EASILY EASING EAST EASY EAT EATEN EATER EATERS EATING EATS EBB EBBED
EBBING EBBS EBONY ECHO ECHOED ECHOES EDGE EDGED EDGES EDGING EDGY EDIBLE EDIT EDITED EDITOR EDITS
EEL EELS EERIE EERILY EFFECT EFFORT EGG EGGS EGO EGOS EGRET EGRETS EIGHT EIGHTH EIGHTS EIGHTY EITHER
ELAPSE ELATED ELBOW ELBOWS ELDER ELDERS ELDEST ELECT ELECTS ELEVEN ELF ELFIN ELICIT ELITE ELITES
ELIXIR ELK ELKS ELM ELMS ELSE ELUDE ELUDED ELUDES ELVES EMAIL EMAILS EMBARK EMBER EMBERS EMBLEM
EMBODY EMBRYO EMERGE EMIT EMITS EMPIRE EMPLOY EMPTY EMU EMUS ENABLE ENAMEL ENCASE ENCODE ENCORE END
ENDED ENDING ENDOW ENDOWS ENDS ENDURE ENEMY ENERGY ENGAGE ENGINE ENGULF ENIGMA ENJOY ENJOYS ENLIST
ENMITY ENNUI ENOUGH ENRAGE ENRICH ENSIGN ENSUE ENSURE ENTAIL ENTER ENTERS ENTICE ENTIRE ENTITY
ENTRAP ENTRY ENVIED ENVIES ENVOY ENVOYS ENVY ENZYME EPIC EPICS EPOCH EQUAL EQUALS EQUATE EQUINE
EQUIP EQUIPS EQUITY ERA ERAS ERASE ERASED ERASER ERASES ERECT ERMINE ERODE ERODED ERODES ERR ERRAND
ERRED ERRING ERROR ERRORS ERRS ERUPT ERUPTS ESCAPE ESCORT ESSAY ESSAYS ESTATE ESTEEM ETHER ETHIC
ETHICS ETHOS EVADE EVADED EVADES EVE EVEN EVENLY EVENT EVENTS EVER EVERY EVES EVIL EVILS EVOKE
EVOKED EVOKES EVOLVE EWE EWES EXACT EXALT EXALTS EXAM EXAMS EXCEED EXCEL EXCELS EXCEPT EXCESS EXCITE
EXCUSE EXEMPT EXERT EXERTS EXHALE EXILE EXILED EXILES EXIST EXISTS EXIT EXITED EXITS EXOTIC EXPAND
EXPECT EXPEL EXPELS EXPERT EXPIRE EXPORT EXPOSE EXTEND EXTENT EXTOL EXTRA EXTRAS EXULT EYE EYED
EYEFUL EYEING EYELID EYES
FABLE FABLED FABLES FABRIC FACADE FACE FACED FACES FACET FACETS FACING FACT FACTOR FACTS FAD FADE
FADED FADES FADING FADS FAIL FAILED FAILS FAINT FAINTS FAIR FAIRER FAIRLY FAIRS FAIRY FAITH FAITHS
FAKE FAKED FAKES FAKING FALCON FALL FALLEN FALLOW FALLS FALSE FALTER FAME FAMED FAMILY FAMINE FAMOUS
FAN FANCY FANG FANGS FANNED FANS FAR FARE FARES FARM FARMED FARMER FARMS FAST FASTEN FASTER FAT
FATAL FATE FATES FATHER FATHOM FATS FATTEN FATTY FAUCET FAULT FAULTS FAULTY FAUNA FAVOR FAWN FAWNS
FAX FAXED FAXES FAXING FEAR FEARED FEARS FEAST FEASTS FEAT FEATS FED FEDORA FEE FEEBLE FEED FEEDER
FEEDS FEEL FEELER FEELS FEES FEET FEIGN FEIGNS FEINT FEISTY FELINE FELL FELLOW FELT FEMALE FEN FENCE
FENCED FENCES FEND FENDED FENDER FENDS FENNEL FENS FERAL FERN FERNS FERNY FERRET FERRY FERVOR FESTER
FETCH FETID FEUD FEUDS FEVER FEVERS FEW FEWER FEZ FEZZES FIASCO FIB FIBBED FIBER FIBS FICKLE FIDDLE
FIDGET FIELD FIELDS FIEND FIENDS FIERCE FIERY FIESTA FIFTH FIFTHS FIFTY FIG FIGHT FIGHTS FIGS FIGURE
FILE FILED FILES FILING FILL FILLED FILLER FILLET FILLS FILM FILMED FILMS FILMY FILTER FILTH FILTHY
FIN FINAL FINALE FINALS FINCH FIND FINDER FINDS FINE FINELY FINER FINEST FINGER FINISH FINITE FINS
FIR FIRE FIRED FIRES FIRING FIRM FIRMLY FIRS FIRST FIRSTS FISCAL FISH FISHED FISHER FISHES FISHY
FIST FISTS FIT FITFUL FITS FITTED FIVE FIVES FIX FIXED FIXES FIXING FIZZ FIZZED FIZZES FIZZLE FIZZY
FJORD FJORDS FLABBY FLAG FLAGS FLAIL FLAILS FLAIR FLAIRS FLAKE FLAKED FLAKES FLAKY FLAME FLAMES
FLANK FLANKS FLAP FLAPS FLARE FLARED FLARES FLASH FLASHY FLASK FLASKS FLAT FLATLY FLAUNT FLAVOR FLAW
FLAWS FLAX FLAXEN FLEA FLEAS FLECK FLECKS FLED FLEE FLEECE FLEECY FLEES FLEET FLEETS FLESH FLEW FLEX
FLEXED FLEXES FLICK FLICKS FLIES FLIGHT FLIMSY FLINCH FLING FLINGS FLINT FLINTS FLINTY FLIP FLIPS
FLIT FLITS FLOAT FLOATS FLOCK FLOCKS FLOOD FLOODS FLOOR FLOORS FLOP FLOPPY FLOPS FLORA FLORAL FLOSS
FLOUR FLOURS FLOUT FLOW FLOWED FLOWER FLOWN FLOWS FLU FLUENT FLUFF FLUFFY FLUID FLUIDS FLUKE FLUKES
FLUME FLUMES FLUNG FLURRY FLUSH FLUTE FLUTES FLUX FLY FLYER FLYERS FLYING FOAL FOALS FOAM FOAMED
FOAMS FOAMY FOCAL FOCUS FODDER FOE FOES FOG FOGGY FOGS FOIL FOILED FOILS FOLD FOLDED FOLDER FOLDS
FOLK FOLKS FOLLOW FOLLY FOND FONDLY FONDUE FONT FONTS FOOD FOODS FOOL FOOLED FOOLS FOOT FOR FORAGE
FORBID FORCE FORCED FORCES FORE FOREST FORGE FORGED FORGES FORGET FORGO FORGOT FORK FORKED FORKS
FORM FORMAL FORMAT FORMED FORMER FORMS FORT FORTE FORTH FORTS FORTY FORUM FORUMS FOSSIL FOSTER
FOUGHT FOUL FOULED FOULS FOUND FOUNDS FOUR FOURS FOURTH FOWL FOWLS FOX FOXES FOXY FRAIL FRAME FRAMED
FRAMES FRANK FRAUD FRAY FRAYS FREAK FREE FREED FREELY FREER FREES FREEZE FRENZY FRESH FRET FRETS
FRIDGE FRIED FRIEND FRIES FRIGHT FRIGID FRILL FRILLS FRILLY FRINGE FRISK FRISKY FRIZZ FRIZZY FRO
FROCK FROCKS FROG FROGS FROLIC FROM FROND FRONDS FRONT FRONTS FROST FROSTS FROSTY FROTH FROTHY FROWN
FROWNS FROZE FROZEN FRUGAL FRUIT FRUITS FRUITY FRY FRYING FUDGE FUDGES FUEL FUELED FUELS FULL FULLY
FUMBLE FUME FUMED FUMES FUMING FUN FUND FUNDED FUNDS FUNGI FUNGUS FUNKY FUNNEL FUNNY FUR FURIES
FURROW FURRY FURS FURY FUSE FUSED FUSES FUSING FUSION FUSS FUSSED FUSSES FUSSY FUTILE FUTURE FUZZ
FUZZY
GABLE GABLES GADGET GAG GAGGED GAGGLE GAGS GAIN GAINED GAINS GAIT GAITS GALA GALAS GALAXY GALE GALES
GALLEY GALLON GALLOP GALORE GAMBIT GAMBLE GAMBOL GAME GAMES GAMUT GANDER GANG GANGLY GANGS GAP GAPE
GAPED GAPES GAPING GAPS GARAGE GARDEN GARGLE GARLIC GARNET GAS GASES GASH GASHES GASP GASPED GASPS
GATE GATES GATHER GAUDY GAUGE GAUGED GAUGES GAUNT GAUZE GAVE GAWK GAWKED GAWKS GAWKY GAZE GAZEBO
GAZED GAZES GAZING GEAR GEARS GECKO GECKOS GEESE GEL GELS GEM GEMS GENIAL GENIE GENIES GENIUS GENRE
GENRES GENTLE GENTLY GERBIL GERM GERMS GET GETS GEYSER GHOST GHOSTS GHOUL GHOULS GIANT GIANTS GIBBON
GIDDY GIFT GIFTED GIFTS GIG GIGGLE GIGS GILDED GILL GILLS GILT GINGER GIRDER GIRL GIRLS GIRTH GIVE
GIVEN GIVES GIVING GLAD GLADE GLADES GLADLY GLANCE GLAND GLANDS GLARE GLARED GLARES GLASS GLASSY
GLAZE GLAZES GLEAM GLEAMS GLEAN GLEANS GLEE GLEN GLENS GLIB GLIDE GLIDED GLIDER GLIDES GLINT GLINTS
GLITCH GLOAT GLOATS GLOBAL GLOBE GLOBES GLOOM GLOOMY GLORY GLOSS GLOSSY GLOVE GLOVES GLOW GLOWED
GLOWS GLUE GLUED GLUES GLUING GLUM GLYPH GLYPHS GNARLY GNASH GNAT GNATS GNAW GNAWED GNAWS GNOME
GNOMES GNU GNUS GOAL GOALIE GOALS GOAT GOATS GOBBLE GOBLET GOBLIN GOD GODS GOES GOGGLE GOING GOLD
GOLDEN GOLF GOLFER GOLLY GONE GONG GONGS GOO GOOD GOODS GOOEY GOOFY GOOSE GOPHER GORE GORGE GORGED
GORGES GORY GOSPEL GOSSIP GOT GOUGE GOUGED GOUGES GOURD GOURDS GOVERN GOWN GOWNS GRAB GRABS GRACE
GRACED GRACES GRADE GRADED GRADES GRAFT GRAFTS GRAIN GRAINS GRAINY GRAM GRAMS GRAND GRANT GRANTS
GRAPE GRAPES GRAPH GRAPHS GRASP GRASPS GRASS GRASSY GRATE GRATED GRATER GRATES GRAVE GRAVEL GRAVES
GRAVY GRAY GRAZE GRAZED GRAZES GREASE GREASY GREAT GREED GREEDY GREEN GREENS GREET GREETS GREW GREY
GRID GRIDS GRIEF GRIEVE GRILL GRILLS GRIM GRIME GRIMY GRIN GRIND GRINDS GRINS GRIP GRIPS GRISLY GRIT
GRITS GRITTY GROAN GROANS GROCER GROGGY GROOM GROOMS GROOVE GROOVY GROPE GROPED GROPES GROSS GROTTO
GROUCH GROUND GROUP GROUPS GROUSE GROUT GROVE GROVEL GROVES GROW GROWER GROWL GROWLS GROWN GROWS
GROWTH GRUB GRUBBY GRUBS GRUDGE GRUEL GRUFF GRUMPY GRUNT GRUNTS GUARD GUARDS GUAVA GUESS GUEST
GUESTS GUFFAW GUIDE GUIDED GUIDES GUILD GUILDS GUILE GUILT GUILTY GUISE GUITAR GULCH GULF GULFS GULL
GULLET GULLS GULLY GULP GULPED GULPS GUM GUMMED GUMMY GUMS GUN GUNS GURGLE GURU GURUS GUSH GUSHED
GUSHES GUST GUSTO GUSTS GUSTY GUT GUTS GUTSY GUTTER GUY GUYS GUZZLE GYM GYMS
HABIT HABITS HACK HACKS HAD HAG HAGGLE HAGS HAIL HAILED HAILS HAIR HAIRS HAIRY HALE HALF HALL HALLS
HALO HALOS HALT HALTED HALTER HALTS HALVE HALVES HAM HAMLET HAMMER HAMPER HAMS HAND HANDED HANDLE
HANDS HANDY HANG HANGAR HANGER HANGS HAPPEN HAPPY HARBOR HARD HARDEN HARDER HARDLY HARDY HARE HARES
HARM HARMED HARMS HARP HARPS HARSH HAS HASSLE HASTE HASTEN HASTY HAT HATBOX HATCH HATE HATED HATES
HATING HATS HAUL HAULED HAULS HAUNT HAUNTS HAVEN HAVENS HAVING HAVOC HAWK HAWKS HAY HAZARD HAZE
HAZEL HAZELS HAZES HAZILY HAZY HEAD HEADED HEADS HEADY HEAL HEALED HEALER HEALS HEALTH HEAP HEAPED
HEAPS HEAR HEARD HEARS HEART HEARTH HEARTS HEARTY HEAT HEATED HEATER HEATH HEATS HEAVE HEAVED HEAVEN
HEAVES HEAVY HECKLE HECTIC HEDGE HEDGED HEDGES HEED HEEDED HEEDS HEEL HEELS HEFTY HEIGHT HEIR HEIRS
HEIST HEISTS HELD HELIUM HELIX HELL HELLO HELLOS HELM HELMET HELMS HELP HELPED HELPER HELPS HEM
HEMMED HEMP HEMS HEN HENCE HENS HER HERALD HERB HERBAL HERBS HERD HERDED HERDS HERE HEREBY HERMIT
HERO HEROES HEROIC HERON HERONS HERS HEWN HEX HEXES HEY HEYDAY HIATUS HICCUP HID HIDDEN HIDE HIDES
HIDING HIGH HIGHER HIGHLY HIGHS HIJACK HIKE HIKED HIKER HIKERS HIKES HIKING HILL HILLS HILLY HILT
HILTS HIM HINDER HINGE HINGED HINGES HINT HINTED HINTS HIP HIPPO HIPPOS HIPS HIRE HIRED HIRES HIRING
HIS HISS HISSED HISSES HIT HITCH HITHER HITS HIVE HIVES HOARD HOARDS HOARSE HOARY HOAX HOAXED HOAXES
HOBBLE HOBBY HOCKEY HOE HOED HOEING HOES HOG HOGS HOIST HOISTS HOLD HOLDER HOLDS HOLE HOLES HOLLER
HOLLOW HOLLY HOMAGE HOME HOMELY HOMES HOMEY HONE HONED HONES HONEST HONEY HONEYS HONING HONK HONKED
HONKS HONOR HOOD HOODED HOODIE HOODS HOOF HOOFED HOOK HOOKED HOOKS HOOP HOOPS HOORAY HOOT HOOTED
HOOTS HOOVES HOP HOPE HOPED HOPES HOPING HOPPED HOPPER HOPS HORDE HORDES HORN HORNED HORNET HORNS
HORRID HORROR HORSE HORSES HOSE HOSED HOSES HOSING HOST HOSTED HOSTEL HOSTS HOT HOTEL HOTELS HOTTER
HOUND HOUNDS HOUR HOURLY HOURS HOUSE HOUSES HOVER HOVERS HOW HOWL HOWLED HOWLS HUB HUBBUB HUBS
HUDDLE HUE HUES HUG HUGE HUGELY HUGGED HUGS HULK HULKS HULL HULLS HUM HUMAN HUMANE HUMANS HUMBLE
HUMBLY HUMBUG HUMID HUMMED HUMOR HUMP HUMPS HUMS HUMUS HUNCH HUNG HUNGER HUNGRY HUNK HUNKS HUNT
HUNTED HUNTER HUNTS HURDLE HURL HURLED HURLS HURRAH HURRY HURT HURTLE HURTS HUSH HUSHED HUSHES HUSK
HUSKS HUSKY HUSTLE HUT HUTCH HUTS HYBRID HYDRA HYDRAS HYENA HYENAS HYMN HYMNS HYPHEN
ICE ICEBOX ICECAP ICED ICES ICICLE ICIER ICIEST ICILY ICING ICKY ICON ICONIC ICONS ICY IDEA IDEAL
IDEAS IDIOM IDIOMS IDLE IDLED IDLER IDLERS IDLES IDLING IDOL IDOLS IDYLL IFFY IGLOO IGLOOS IGNITE
IGNORE IGUANA ILK ILL IMAGE IMAGES IMMUNE IMP IMPACT IMPAIR IMPALA IMPART IMPEDE IMPISH IMPLY IMPORT
IMPOSE IMPS IMPURE INANE INCH INCHED INCHES INCITE INCOME INDEED INDENT INDEX INDIGO INDOOR INDUCE
INEPT INERT INFANT INFECT INFER INFEST INFLUX INFORM INFUSE INGOT INHALE INJECT INJURE INJURY INK
INKED INKING INKPOT INKS INKY INLAND INLAY INLET INLETS INN INNATE INNER INNS INPUT INPUTS INSECT
INSERT INSIDE INSIST INSULT INTACT INTAKE INTEND INTENT INTO INVADE INVENT INVERT INVEST INVITE
INVOKE INWARD IODINE ION IONS IOTA IRATE IRE IRIS IRISES IRK IRKED IRKING IRKS IRON IRONED IRONIC
IRONS IRONY ISLAND ISLE ISLES ISSUE ISSUED ISSUES ITALIC ITCH ITCHED ITCHES ITCHY ITEM ITEMS ITS
ITSELF IVIES IVORY IVY
JAB JABBED JABS JACKAL JACKET JADE JADED JAGGED JAGUAR JAIL JAILED JAILER JAILS JAM JAMMED JAMS
JANGLE JAR JARGON JARS JASPER JAUNT JAUNTY JAW JAWS JAY JAYS JAZZ JAZZY JEEP JEEPS JEER JEERED JEERS
JELLY JERKY JERSEY JEST JESTER JESTS JET JETS JETSAM JETTED JETTY JEWEL JEWELS JIFFY JIG JIGGLE JIGS
JIGSAW JINGLE JINX JINXES JOB JOBS JOCKEY JOG JOGGED JOGGER JOGS JOIN JOINED JOINS JOINT JOINTS JOKE
JOKED JOKER JOKERS JOKES JOKING JOLLY JOLT JOLTED JOLTS JOSTLE JOT JOTS JOTTED JOUST JOUSTS JOVIAL
JOY JOYFUL JOYOUS JOYS JUDGE JUDGED JUDGES JUDO JUG JUGGLE JUGS JUICE JUICES JUICY JUMBLE JUMBO JUMP
JUMPED JUMPER JUMPS JUMPY JUNGLE JUNIOR JURIES JUROR JURORS JURY JUST JUSTLY JUT JUTS JUTTED
KALE KARATE KARMA KAYAK KAYAKS KEBAB KEBABS KEEL KEELS KEEN KEENLY KEEP KEEPER KEEPS KEG KEGS KELP
KENNEL KEPT KERNEL KETTLE KEY KEYED KEYING KEYPAD KEYS KHAKI KICK KICKED KICKER KICKS KID KIDDED
KIDNEY KIDS KILL KILLED KILLS KILN KILNS KILT KILTS KIMONO KIN KIND KINDER KINDLE KINDLY KINDS KING
KINGLY KINGS KINK KINKS KIOSK KIOSKS KIPPER KISS KISSED KISSES KIT KITE KITES KITS KITTEN KITTY KIWI
KIWIS KNACK KNACKS KNEAD KNEADS KNEE KNEEL KNEELS KNEES KNELT KNEW KNIFE KNIGHT KNIT KNITS KNIVES
KNOB KNOBBY KNOBS KNOCK KNOCKS KNOLL KNOLLS KNOT KNOTS KNOTTY KNOW KNOWN KNOWS KOALA KOALAS KUDOS
LAB LABEL LABELS LABOR LABS LACE LACED LACES LACING LACK LACKED LACKEY LACKS LACY LAD LADDER LADEN
LADIES LADLE LADLES LADS LADY LAG LAGER LAGERS LAGGED LAGOON LAGS LAID LAIN LAIR LAIRS LAKE LAKES
LAMB LAMBS LAME LAMENT LAMP LAMPS LANCE LANCES LAND LANDED LANDS LANE LANES LANK LANKY LAP LAPEL
LAPELS LAPPED LAPS LAPSE LAPSES LAPTOP LARCH LARD LARDER LARGE LARGER LARIAT LARK LARKS LARVA LARVAE
LASER LASERS LASH LASHED LASHES LASSO LASSOS LAST LASTED LASTLY LASTS LATCH LATE LATELY LATENT LATER
LATEST LATEX LATHE LATTER LAUGH LAUGHS LAUNCH LAUREL LAVA LAVISH LAW LAWFUL LAWN LAWNS LAWS LAWYER
LAX LAY LAYER LAYERS LAYING LAYOUT LAYS LAZE LAZED LAZES LAZIER LAZILY LAZING LAZY LEAD LEADEN
LEADER LEADS LEAF LEAFED LEAFS LEAFY LEAGUE LEAK LEAKED LEAKS LEAKY LEAN LEANED LEANS LEANT LEAP
LEAPED LEAPS LEAPT LEARN LEARNS LEASE LEASED LEASES LEASH LEAST LEAVE LEAVES LED LEDGE LEDGER LEDGES
LEECH LEEK LEEKS LEEWAY LEFT LEG LEGACY LEGAL LEGEND LEGION LEGS LEGUME LEMON LEMONS LEMUR LEMURS
LEND LENDER LENDS LENGTH LENS LENSES LENT LENTIL LESS LESSEN LESSER LESSON LEST LET LETHAL LETS
LETTER LEVEL LEVELS LEVER LEVERS LEVIES LEVITY LEVY LIABLE LIAR LIARS LICHEN LICK LICKED LICKS LID
LIDS LIE LIES LIFE LIFT LIFTED LIFTER LIFTS LIGHT LIGHTS LIKE LIKED LIKELY LIKEN LIKES LIKING LILAC
LILACS LILIES LILY LIMB LIMBER LIMBO LIMBS LIME LIMES LIMIT LIMITS LIMP LIMPED LIMPET LIMPS LINE
LINEAR LINED LINEN LINENS LINER LINERS LINES LINGER LINING LINK LINKED LINKS LINT LION LIONS LIP
LIPS LIQUID LIST LISTED LISTEN LISTS LIT LITANY LITHE LITMUS LITTER LITTLE LIVE LIVED LIVELY LIVER
LIVERS LIVES LIVID LIVING LIZARD LLAMA LLAMAS LOAD LOADED LOADS LOAF LOAFED LOAFER LOAFS LOAMY LOAN
LOANED LOANS LOATH LOATHE LOAVES LOB LOBBED LOBBY LOBE LOBES LOBS LOCAL LOCALE LOCALS LOCATE LOCK
LOCKED LOCKER LOCKET LOCKS LOCUST LODGE LODGED LODGER LODGES LOFT LOFTS LOFTY LOG LOGGED LOGIC LOGO
LOGOS LOGS LONE LONELY LONER LONERS LONG LONGED LONGER LONGS LOOK LOOKED LOOKS LOOM LOOMED LOOMS
LOOP LOOPED LOOPS LOOPY LOOSE LOOSEN LOOT LOOTED LOOTS LORD LORDS LORE LOSE LOSER LOSERS LOSES
LOSING LOSS LOSSES LOST LOT LOTION LOTS LOTUS LOUD LOUDER LOUDLY LOUNGE LOUSY LOVE LOVED LOVELY
LOVER LOVERS LOVES LOVING LOW LOWER LOWERS LOWEST LOWLY LOYAL LUCID LUCK LUCKY LUG LUGGED LUGS LULL
LULLED LULLS LUMBER LUMP LUMPS LUMPY LUNAR LUNCH LUNG LUNGE LUNGED LUNGES LUNGS LUPINE LURCH LURE
LURED LURES LURID LURING LURK LURKED LURKS LUSH LUTE LUTES LUXURY LYING LYNX LYRE LYRES LYRIC LYRICS
MACAW MACE MACES MAD MADAM MADDEN MADE MADLY MAGGOT MAGIC MAGMA MAGNET MAGPIE MAID MAIDEN MAIDS MAIL
MAILED MAILS MAIN MAINLY MAIZE MAJOR MAJORS MAKE MAKER MAKERS MAKES MAKEUP MAKING MALADY MALE MALES
MALICE MALL MALLET MALLOW MALLS MALT MAMMAL MAN MANAGE MANE MANES MANGER MANGLE MANGO MANGOS MANGY
MANIA MANIC MANNED MANNER MANOR MANORS MANS MANTEL MANTIS MANTLE MANUAL MANY MAP MAPLE MAPLES MAPPED
MAPS MARBLE MARCH MARE MARES MARGIN MARINA MARINE MARK MARKED MARKER MARKET MARKS MARLIN MARMOT
MAROON MARROW MARRY MARSH MARSHY MARTEN MARVEL MASCOT MASH MASHED MASHES MASK MASKED MASKS MASON
MASONS MASS MAST MASTER MASTS MAT MATCH MATE MATES MATRIX MATS MATTER MATURE MAUL MAULS MAUVE MAW
MAWS MAXIM MAY MAYBE MAYFLY MAYHEM MAYOR MAYORS MAZE MAZES MEADOW MEAGER MEAL MEALS MEALY MEAN MEANS
MEANT MEAT MEATS MEATY MEDAL MEDALS MEDDLE MEDIA MEDIAN MEDIC MEDICS MEDIUM MEDLEY MEEK MEEKLY MEET
MEETS MELEE MELLOW MELODY MELON MELONS MELT MELTED MELTS MEMBER MEMO MEMOIR MEMORY MEMOS MEN MENACE
MEND MENDED MENDS MENTAL MENTOR MENU MENUS MEOW MEOWED MEOWS MERCY MERE MERELY MERGE MERGED MERGER
MERGES MERIT MERITS MERRY MESA MESAS MESH MESHES MESS MESSED MESSES MESSY MET METAL METALS METEOR
METER METERS METHOD METRIC METTLE MICE MICRO MID MIDDAY MIDDLE MIDGE MIDST MIDWAY MIGHT MIGHTY MILD
MILDER MILDEW MILDLY MILE MILES MILK MILKED MILKS MILKY MILL MILLED MILLER MILLET MILLS MIME MIMED
MIMES MIMIC MIMICS MIMING MINCE MIND MINDED MINDS MINE MINED MINER MINERS MINES MINGLE MINI MINING
MINK MINKS MINNOW MINOR MINORS MINT MINTS MINTY MINUS MINUTE MIRAGE MIRE MIRROR MIRTH MISER MISERS
MISERY MISFIT MISHAP MISLAY MISS MISSED MISSES MIST MISTER MISTS MISTY MITE MITES MITT MITTEN MITTS
MIX MIXED MIXER MIXERS MIXES MIXING MOAN MOANED MOANS MOAT MOATS MOB MOBBED MOBILE MOBS MOCHA MOCK
MOCKED MOCKS MODE MODEL MODELS MODEM MODEMS MODERN MODES MODEST MODIFY MODULE MOHAIR MOIST MOLAR
MOLARS MOLE MOLES MOLTEN MOMENT MONEY MONK MONKEY MONKS MONTH MONTHS MOO MOOD MOODS MOODY MOOED
MOOING MOON MOONS MOOR MOORED MOORS MOOS MOOSE MOP MOPE MOPED MOPES MOPING MOPPED MOPS MORAL MORALE
MORALS MORE MORPH MORPHS MORSEL MORTAL MORTAR MOSAIC MOSQUE MOSS MOSSES MOSSY MOST MOSTLY MOTEL
MOTELS MOTH MOTHER MOTHS MOTIF MOTIFS MOTION MOTIVE MOTLEY MOTOR MOTORS MOTTO MOUND MOUNDS MOUNT
MOUNTS MOURN MOURNS MOUSE MOUSY MOUTH MOUTHS MOVE MOVED MOVER MOVERS MOVES MOVIE MOVIES MOVING MOW
MOWED MOWER MOWERS MOWING MOWS MUCH MUCK MUCKY MUD MUDDLE MUDDY MUFFIN MUFFLE MUG MUGGED MUGGY MUGS
MULCH MULE MULES MUM MUMBLE MUMMY MUNCH MURAL MURALS MURK MURKY MURMUR MUSCLE MUSE MUSED MUSES
MUSEUM MUSH MUSHY MUSIC MUSING MUSK MUSKET MUSKY MUSLIN MUSSEL MUST MUSTER MUSTY MUTANT MUTATE MUTE
MUTED MUTES MUTING MUTINY MUTTER MUTTON MUTUAL MUZZLE MYRIAD MYSELF MYSTIC MYTH MYTHIC MYTHS
NAB NABBED NABS NAG NAGGED NAGS NAIL NAILED NAILS NAIVE NAME NAMED NAMELY NAMES NAMING NANNY NAP
NAPE NAPES NAPKIN NAPPED NAPS NARROW NASAL NASTY NATION NATIVE NATTY NATURE NAUSEA NAVAL NAVEL
NAVELS NAVIES NAVY NEAR NEARBY NEARED NEARER NEARLY NEARS NEAT NEATLY NEBULA NECK NECKS NECTAR NEED
NEEDED NEEDLE NEEDS NEEDY NEGATE NEIGH NEON NEPHEW NERVE NERVES NERVY NEST NESTED NESTLE NESTS NET
NETS NETTED NETTLE NEURON NEVER NEW NEWER NEWEST NEWLY NEWS NEWT NEWTS NEXT NIB NIBBLE NIBS NICE
NICELY NICER NICEST NICHE NICHES NICKEL NIECE NIECES NIFTY NIGH NIGHT NIGHTS NIL NIMBLE NIMBLY
NIMBUS NINE NINES NINETY NINJA NINJAS NINTH NINTHS NIP NIPPED NIPPY NIPS NOBLE NOBLES NOBLY NOBODY
NOD NODDED NODE NODES NODS NOISE NOISES NOISY NOMAD NOMADS NONE NOODLE NOOK NOOKS NOON NOR NORM
NORMAL NORMS NORTH NOSE NOSES NOSEY NOSY NOT NOTCH NOTE NOTED NOTES NOTICE NOTIFY NOTING NOTION
NOUGAT NOUN NOUNS NOVEL NOVELS NOVICE NOW NOZZLE NUANCE NUDGE NUDGED NUDGES NUGGET NUMB NUMBER NUN
NUNS NURSE NURSED NURSES NUT NUTMEG NUTS NUTTY NUZZLE NYLON NYMPH NYMPHS
OAFS OAK OAKEN OAKS OAR OARS OASES OASIS OAT OATH OATHS OATS OBEY OBEYED OBEYS OBJECT OBLIGE OBLONG
OBOE OBOES OBTAIN OBTUSE OCCUPY OCCUR OCCURS OCEAN OCEANS OCELOT OCHRE OCTANE OCTAVE ODD ODDITY
ODDLY ODDS ODE ODES OFF OFFAL OFFEND OFFER OFFERS OFFICE OFFSET OFT OFTEN OGRE OGRES OIL OILED
OILING OILS OILY OKAY OLD OLDEN OLDER OLDEST OLIVE OLIVES OMELET OMEN OMENS OMIT OMITS ONCE ONE ONES
ONION ONIONS ONLINE ONLY ONSET ONSETS ONTO ONWARD ONYX OOZE OOZED OOZES OOZING OPAL OPALS OPAQUE
OPEN OPENED OPENER OPENLY OPENS OPERA OPERAS OPINE OPPOSE OPT OPTIC OPTION OPUS ORACLE ORANGE ORATOR
ORB ORBIT ORBITS ORBS ORCHID ORDEAL ORDER ORDERS ORE ORES ORGAN ORGANS ORIGIN ORIOLE ORNATE ORPHAN
OSPREY OTHER OTTER OTTERS OUGHT OUNCE OUNCES OUR OURS OUT OUTCRY OUTDID OUTDO OUTER OUTFIT OUTFOX
OUTING OUTLAW OUTLET OUTPUT OUTRAN OUTRUN OUTSET OUTWIT OVAL OVALS OVEN OVENS OVER OVERDO OVOID OWE
OWED OWES OWING OWL OWLS OWN OWNED OWNER OWNERS OWNING OWNS OXEN OXIDE OXIDES OXYGEN OYSTER OZONE
PACE PACED PACES PACIFY PACING PACK PACKED PACKET PACKS PACT PACTS PAD PADDED PADDLE PADDY PADS
PAGAN PAGE PAGES PAGODA PAID PAIL PAILS PAIN PAINS PAINT PAINTS PAIR PAIRS PAL PALACE PALATE PALE
PALER PALLET PALLID PALM PALMS PALS PALTRY PAMPER PAN PANDA PANDAS PANE PANEL PANELS PANES PANG
PANGS PANIC PANICS PANNED PANS PANSY PANT PANTRY PANTS PAPAYA PAPER PAPERS PAR PARADE PARCEL PARDON
PARENT PARISH PARK PARKA PARKAS PARKED PARKS PARODY PARROT PARRY PARSON PART PARTED PARTLY PARTS
PARTY PASS PASSED PASSES PAST PASTA PASTE PASTED PASTEL PASTES PASTRY PASTY PAT PATCH PATCHY PATENT
PATH PATHS PATIO PATIOS PATROL PATRON PATS PATTED PATTER PAUSE PAUSED PAUSES PAVE PAVED PAVES PAVING
PAW PAWED PAWING PAWN PAWNS PAWS PAY PAYING PAYOFF PAYS PEA PEACE PEACH PEACHY PEAK PEAKS PEAL PEALS
PEANUT PEAR PEARL PEARLS PEARLY PEARS PEAS PEAT PEBBLE PEBBLY PECAN PECANS PECK PECKED PECKS PEDAL
PEDALS PEDDLE PEEK PEEKED PEEKS PEEL PEELED PEELER PEELS PEEP PEEPED PEEPS PEER PEERED PEERS PEG
PEGGED PEGS PELLET PELT PELTS PEN PENCIL PENNED PENNY PENS PEONY PEOPLE PEP PEPPER PEPPY PER PERCH
PERIL PERILS PERIOD PERISH PERK PERKS PERKY PERMIT PERSON PERT PESKY PEST PESTER PESTLE PESTO PESTS
PET PETAL PETALS PETITE PETREL PETS PETTED PETTY PEW PEWS PEWTER PHASE PHASES PHOBIA PHONE PHONES
PHOTO PHOTOS PHRASE PIANO PIANOS PICK PICKED PICKLE PICKS PICKUP PICKY PICNIC PIE PIECE PIECES PIER
PIERCE PIERS PIES PIETY PIG PIGEON PIGGY PIGLET PIGS PIKE PIKES PILE PILED PILES PILING PILL PILLAR
PILLOW PILLS PILOT PILOTS PIMPLE PIN PINCER PINCH PINE PINED PINES PINING PINK PINNED PINS PINT
PINTS PIP PIPE PIPED PIPER PIPERS PIPES PIPING PIPS PIRACY PIRATE PISTON PIT PITCH PITH PITHY PITIED
PITIES PITS PITTED PITY PIVOT PIVOTS PIXEL PIXELS PIXIE PIXIES PIZZA PIZZAS PLACE PLACED PLACES
PLACID PLAGUE PLAID PLAIN PLAINS PLAIT PLAITS PLAN PLANE PLANES PLANET PLANK PLANKS PLANS PLANT
PLANTS PLAQUE PLASMA PLATE PLATES PLAY PLAYED PLAYER PLAYS PLAZA PLAZAS PLEA PLEAD PLEADS PLEAS
PLEASE PLEAT PLEATS PLEDGE PLENTY PLIANT PLIED PLIERS PLIES PLIGHT PLOD PLODS PLOT PLOTS PLOVER PLOW
PLOWS PLOY PLOYS PLUCK PLUCKS PLUCKY PLUG PLUGS PLUM PLUMB PLUME PLUMES PLUMP PLUMS PLUNGE PLURAL
PLUS PLUSH PLY PLYING POACH POCKET POD PODIUM PODS POEM POEMS POET POETIC POETRY POETS POINT POINTS
POISE POISON POKE POKED POKER POKERS POKES POKING POLAR POLE POLES POLICE POLICY POLISH POLITE POLKA
POLKAS POLL POLLEN POLLS POLO POLYP POMP PONCHO POND PONDER PONDS PONIES PONY POODLE POOL POOLED
POOLS POOR POORLY POP POPE POPES POPLAR POPPED POPPY POPS PORCH PORE PORED PORES PORING PORK PORT
PORTAL PORTER PORTLY PORTS POSE POSED POSES POSH POSING POSSUM POST POSTAL POSTED POSTER POSTS POT
POTATO POTENT POTION POTS POTTED POTTER POUCH POUNCE POUND POUNDS POUR POURED POURS POUT POUTED
POUTS POWDER POWER POWERS PRAISE PRANCE PRANK PRANKS PRAWN PRAWNS PRAY PRAYED PRAYER PRAYS PREACH
PREFER PREFIX PRESS PRETTY PREY PREYED PREYS PRICE PRICED PRICES PRIDE PRIDES PRIED PRIES PRIEST
PRIM PRIMAL PRIME PRIMED PRIMER PRIMES PRINCE PRINT PRINTS PRIOR PRISM PRISMS PRISON PRIVY PRIZE
PRIZES PRO PROBE PROBED PROBES PROD PRODS PROFIT PROMPT PRONE PRONG PRONGS PROOF PROOFS PROP PROPEL
PROPER PROPS PROSE PROTON PROUD PROVE PROVED PROVEN PROVES PROW PROWL PROWLS PROWS PROXY PRUNE
PRUNED PRUNES PRY PRYING PUB PUBLIC PUBS PUCK PUCKER PUCKS PUDDLE PUDGY PUFF PUFFED PUFFIN PUFFS
PUFFY PUG PUGS PULL PULLED PULLEY PULLS PULP PULPIT PULPY PULSAR PULSE PULSED PULSES PUMA PUMAS
PUMICE PUMMEL PUMP PUMPED PUMPS PUN PUNCH PUNISH PUNS PUNT PUNTED PUNTS PUNY PUP PUPIL PUPILS PUPPET
PUPPY PUPS PURE PUREE PURELY PURER PURGE PURGED PURGES PURIFY PURITY PURPLE PURR PURRED PURRS PURSE
PURSES PURSUE PUSH PUSHED PUSHES PUSHY PUT PUTS PUTTY PUZZLE PYTHON
QUACK QUACKS QUAIL QUAILS QUAINT QUAKE QUAKED QUAKES QUALM QUARK QUARRY QUART QUARTS QUARTZ QUASH
QUAVER QUAY QUAYS QUEASY QUEEN QUEENS QUELL QUELLS QUENCH QUERY QUEST QUESTS QUEUE QUEUES QUICHE
QUICK QUIET QUILL QUILLS QUILT QUILTS QUINCE QUIP QUIPS QUIRK QUIRKS QUIRKY QUIT QUITE QUITS QUIVER
QUIZ QUORUM QUOTA QUOTAS QUOTE QUOTED QUOTES
RABBIT RABBLE RABID RACE RACED RACER RACERS RACES RACING RACK RACKET RACKS RADAR RADARS RADIAL RADII
RADIO RADIOS RADISH RADIUS RAFFLE RAFT RAFTER RAFTS RAG RAGE RAGED RAGES RAGGED RAGING RAGS RAID
RAIDED RAIDER RAIDS RAIL RAILS RAIN RAINED RAINS RAINY RAISE RAISED RAISES RAISIN RAKE RAKED RAKES
RAKING RALLY RAM RAMBLE RAMMED RAMP RAMPS RAMROD RAMS RAN RANCH RANCID RANDOM RANG RANGE RANGED
RANGER RANGES RANGY RANK RANKED RANKLE RANKS RANSOM RANT RANTED RANTS RAP RAPID RAPIDS RAPPED RAPS
RAPT RAPTOR RARE RARELY RARER RAREST RARITY RASCAL RASH RASHES RASHLY RASPY RAT RATE RATED RATES
RATHER RATIFY RATING RATIO RATION RATIOS RATS RATTLE RATTY RAVAGE RAVE RAVED RAVEN RAVENS RAVES
RAVINE RAVING RAW RAY RAYS RAZOR RAZORS REACH REACT REACTS READ READER READS READY REAL REALLY REALM
REALMS REAM REAMS REAP REAPED REAPER REAPS REAR REARED REARS REASON REBATE REBEL REBELS REBUFF
REBUKE RECALL RECAP RECAPS RECEDE RECENT RECESS RECIPE RECITE RECKON RECOIL RECORD RED REDDEN REDEEM
REDS REDUCE REED REEDS REEDY REEF REEFS REEK REEKED REEKS REEL REELED REELS REFER REFERS REFILL
REFINE REFLEX REFORM REFUGE REFUND REFUSE REGAIN REGAL REGALE REGARD REGIME REGION REGRET REHASH
REIGN REIGNS REIN REINS REJECT REJOIN RELATE RELAX RELAY RELAYS RELENT RELIC RELICS RELIED RELIEF
RELIES RELISH RELIVE RELOAD RELY REMAIN REMAKE REMARK REMEDY REMIND REMOTE REMOVE RENAME RENDER
RENEW RENEWS RENOWN RENT RENTAL RENTED RENTS REOPEN REPAID REPAIR REPAY REPAYS REPEAL REPEAT REPEL
REPELS REPENT REPLAY REPLY REPORT REPOSE RERUN RESCUE RESENT RESET RESETS RESIDE RESIGN RESIN RESINS
RESIST RESORT REST RESTED RESTS RESULT RESUME RETAIL RETAIN RETAKE RETELL RETIRE RETORT RETRO RETRY
RETURN REV REVEAL REVEL REVERE REVERT REVIEW REVISE REVIVE REVOKE REVOLT REVS REVVED REWARD REWIND
RHINO RHINOS RHYME RHYMES RHYTHM RIB RIBBED RIBBON RIBS RICE RICH RICHER RICHES RICHLY RID RIDDLE
RIDE RIDER RIDERS RIDES RIDGE RIDGES RIDING RIFE RIFLE RIFLES RIFT RIFTS RIG RIGGED RIGHT RIGHTS
RIGID RIGS RIM RIME RIMS RIND RINDS RING RINGS RINK RINKS RINSE RINSED RINSES RIOT RIOTS RIP RIPE
RIPEN RIPENS RIPER RIPPED RIPPLE RIPS RISE RISEN RISER RISERS RISES RISING RISK RISKED RISKS RISKY
RITE RITES RITUAL RITZY RIVAL RIVALS RIVER RIVERS ROAD ROADS ROAM ROAMED ROAMS ROAR ROARED ROARS
ROAST ROASTS ROB ROBBED ROBBER ROBE ROBES ROBIN ROBINS ROBOT ROBOTS ROBS ROBUST ROCK ROCKED ROCKER
ROCKET ROCKS ROCKY ROD RODE RODENT RODEO RODEOS RODS ROE ROGUE ROGUES ROLE ROLES ROLL ROLLED ROLLER
ROLLS ROOF ROOFS ROOK ROOKIE ROOKS ROOM ROOMS ROOMY ROOST ROOSTS ROOT ROOTED ROOTS ROPE ROPED ROPES
ROPING ROSE ROSES ROSTER ROSY ROT ROTARY ROTATE ROTOR ROTORS ROTS ROTTED ROTTEN ROTUND ROUGE ROUGH
ROUND ROUNDS ROUSE ROUSED ROUSES ROUTE ROUTED ROUTES ROVER ROVERS ROW ROWDY ROWED ROWER ROWERS
ROWING ROWS ROYAL ROYALS RUB RUBBED RUBBER RUBBLE RUBIES RUBS RUBY RUCKUS RUDDER RUDDY RUDE RUDELY
RUDER RUEFUL RUFFLE RUG RUGBY RUGGED RUGS RUIN RUINED RUINS RULE RULED RULER RULERS RULES RULING
RUMBA RUMBLE RUMPLE RUMPUS RUN RUNE RUNES RUNG RUNGS RUNNER RUNNY RUNS RUNWAY RURAL RUSE RUSES RUSH
RUSHED RUSHES RUST RUSTED RUSTIC RUSTLE RUSTS RUSTY RUT RUTS RYE
SABLE SACK SACKS SACRED SAD SADDEN SADDLE SADLY SAFARI SAFE SAFELY SAFER SAFES SAFEST SAFETY SAG
SAGA SAGAS SAGE SAGES SAGGED SAGS SAID SAIL SAILED SAILOR SAILS SAINT SAINTS SAKE SAKES SALAD SALADS
SALAMI SALARY SALE SALES SALINE SALIVA SALLY SALMON SALON SALONS SALOON SALSA SALSAS SALT SALTED
SALTS SALTY SALUTE SALVE SAMBA SAME SAMPLE SAND SANDAL SANDS SANDY SANE SANER SANG SANITY SANK SAP
SAPPED SAPPY SAPS SASH SASHES SASSY SAT SATIN SATIRE SAUCE SAUCER SAUCES SAUCY SAUNA SAUNAS SAVAGE
SAVE SAVED SAVER SAVERS SAVES SAVING SAVOR SAVORY SAVVY SAW SAWED SAWING SAWS SAY SAYING SAYS SCALD
SCALE SCALED SCALES SCALP SCALPS SCALY SCAMP SCAMPS SCAN SCANS SCANT SCAR SCARAB SCARCE SCARE SCARED
SCARES SCARF SCARFS SCARS SCARY SCENE SCENES SCENIC SCENT SCENTS SCHEME SCHOOL SCOFF SCOFFS SCOLD
SCOLDS SCONE SCONES SCOOP SCOOPS SCOPE SCOPES SCORCH SCORE SCORED SCORER SCORES SCORN SCORNS SCOUR
SCOURS SCOUT SCOUTS SCOWL SCOWLS SCRAP SCRAPE SCRAPS SCRAWL SCREAM SCREE SCREEN SCREW SCREWS SCRIBE
SCRIPT SCROLL SCRUB SCRUBS SCRUFF SCUBA SCUFF SCULPT SCURRY SCYTHE SEA SEABED SEAL SEALED SEALS SEAM
SEAMAN SEAMS SEARCH SEAS SEASON SEAT SEATED SEATS SECOND SECRET SECTOR SECURE SEDAN SEDANS SEDATE
SEDGE SEE SEED SEEDS SEEING SEEK SEEKER SEEKS SEEM SEEMED SEEMS SEEP SEEPED SEEPS SEER SEERS SEES
SEESAW SEETHE SEIZE SEIZED SEIZES SELDOM SELECT SELF SELL SELLER SELLS SELVES SENATE SEND SENDER
SENDS SENIOR SENSE SENSES SENSOR SENT SENTRY SEPIA SEQUEL SEQUIN SERENE SERIAL SERIES SERMON SERUM
SERVE SERVED SERVER SERVES SESAME SET SETS SETTLE SETUP SETUPS SEVEN SEVENS SEVER SEVERE SEVERS SEW
SEWED SEWING SEWN SEWS SHABBY SHACK SHACKS SHADE SHADED SHADES SHADOW SHADY SHAFT SHAFTS SHAGGY
SHAKE SHAKEN SHAKER SHAKES SHAKY SHALE SHALL SHALT SHAME SHAMES SHANK SHANKS SHANTY SHAPE SHAPED
SHAPES SHARD SHARDS SHARE SHARED SHARES SHARK SHARKS SHARP SHAVE SHAVED SHAVES SHAWL SHAWLS SHE
SHEAF SHEAR SHEARS SHEATH SHED SHEDS SHEEN SHEENS SHEEP SHEER SHEET SHEETS SHELF SHELL SHELLS SHELVE
SHERRY SHIELD SHIFT SHIFTS SHIFTY SHIN SHINE SHINES SHINS SHINY SHIP SHIPS SHIRE SHIRES SHIRT SHIRTS
SHIVER SHOAL SHOALS SHOCK SHOCKS SHOD SHODDY SHOE SHOES SHONE SHOOK SHOOT SHOOTS SHOP SHOPS SHORE
SHORES SHORN SHORT SHORTS SHOT SHOTS SHOULD SHOUT SHOUTS SHOVE SHOVED SHOVEL SHOVES SHOW SHOWER
SHOWN SHOWS SHOWY SHRANK SHREW SHREWD SHREWS SHRIEK SHRILL SHRIMP SHRINE SHRINK SHROUD SHRUB SHRUBS
SHRUG SHRUGS SHRUNK SHUN SHUNS SHUT SHUTS SHY SHYLY SICK SICKLE SICKLY SIDE SIDED SIDES SIDING SIEGE
SIEGES SIERRA SIESTA SIEVE SIEVES SIFT SIFTED SIFTS SIGH SIGHED SIGHS SIGHT SIGHTS SIGN SIGNAL
SIGNED SIGNS SILENT SILK SILKEN SILKS SILKY SILL SILLS SILLY SILO SILOS SILT SILVER SIMILE SIMMER
SIMPLE SIMPLY SIN SINCE SINEW SINEWY SING SINGE SINGED SINGER SINGES SINGLE SINGLY SINGS SINK SINKER
SINKS SINS SIP SIPHON SIPPED SIPS SIR SIREN SIRENS SIRS SISTER SIT SITE SITES SITS SITTER SIX SIXTH
SIXTHS SIXTY SIZE SIZED SIZES SIZING SIZZLE SKATE SKATED SKATER SKATES SKETCH SKEW SKEWED SKEWER
SKEWS SKI SKID SKIDS SKIER SKIERS SKIES SKIFF SKIFFS SKIING SKILL SKILLS SKIM SKIMP SKIMS SKIN
SKINNY SKINS SKIP SKIPS SKIRT SKIRTS SKIS SKULK SKULL SKULLS SKUNK SKUNKS SKY SKYWAY SLAB SLABS
SLACK SLAIN SLALOM SLAM SLAMS SLANG SLANT SLANTS SLAP SLAPS SLASH SLAT SLATE SLATES SLATS SLAY SLAYS
SLED SLEDGE SLEDS SLEEK SLEEP SLEEPS SLEEPY SLEET SLEEVE SLEIGH SLEPT SLEUTH SLEW SLICE SLICED
SLICES SLICK SLID SLIDE SLIDES SLIGHT SLIM SLIME SLIMES SLIMY SLING SLINGS SLINK SLINKS SLINKY SLIP
SLIPS SLIT SLITS SLIVER SLOGAN SLOOP SLOOPS SLOP SLOPE SLOPED SLOPES SLOPPY SLOSH SLOT SLOTH SLOTHS
SLOTS SLOUCH SLOW SLOWED SLOWER SLOWLY SLOWS SLUDGE SLUG SLUGS SLUICE SLUMP SLUMPS SLUNG SLUNK SLURP
SLURPS SLUSH SLUSHY SLY SLYLY SMACK SMACKS SMALL SMART SMASH SMEAR SMEARS SMELL SMELLS SMELLY SMELT
SMILE SMILED SMILES SMIRK SMIRKS SMITE SMITH SMITHY SMOCK SMOG SMOKE SMOKED SMOKES SMOKY SMOOTH
SMOTE SMUDGE SMUG SMUGLY SNACK SNACKS SNAG SNAGS SNAIL SNAILS SNAKE SNAKES SNAKY SNAP SNAPPY SNAPS
SNARE SNARED SNARES SNARL SNARLS SNATCH SNAZZY SNEAK SNEAKS SNEAKY SNEER SNEERS SNEEZE SNIDE SNIFF
SNIFFS SNIP SNIPS SNIVEL SNOB SNOBS SNOOP SNOOPS SNOOTY SNOOZE SNORE SNORED SNORES SNORT SNORTS
SNOUT SNOUTS SNOW SNOWED SNOWS SNOWY SNUFF SNUG SNUGLY SOAK SOAKED SOAKS SOAP SOAPS SOAPY SOAR
SOARED SOARS SOB SOBBED SOBER SOBS SOCCER SOCIAL SOCK SOCKET SOCKS SODA SODAS SODDEN SODIUM SOFA
SOFAS SOFT SOFTEN SOFTER SOFTLY SOGGY SOIL SOILED SOILS SOLACE SOLAR SOLD SOLDER SOLE SOLELY SOLEMN
SOLID SOLIDS SOLO SOLVE SOLVED SOLVES SOMBER SOME SON SONAR SONATA SONG SONGS SONIC SONNET SONS SOON
SOONER SOOT SOOTHE SOOTY SOP SOPPED SOPS SORBET SORE SORELY SORES SORREL SORROW SORRY SORT SORTED
SORTS SOUGHT SOUL SOULS SOUND SOUNDS SOUP SOUPS SOUR SOURCE SOUTH SOW SOWED SOWING SOWN SOWS SOY SPA
SPACE SPACED SPACES SPADE SPAN SPANS SPAR SPARE SPARED SPARES SPARK SPARKS SPARS SPARSE SPAS SPASM
SPAT SPAWN SPAWNS SPEAK SPEAKS SPEAR SPEARS SPECK SPECKS SPED SPEECH SPEED SPEEDS SPEEDY SPELL
SPELLS SPELT SPEND SPENDS SPENT SPHERE SPHINX SPICE SPICED SPICES SPICY SPIDER SPIED SPIES SPIGOT
SPIKE SPIKED SPIKES SPIKY SPILL SPILLS SPILT SPIN SPINAL SPINE SPINES SPINS SPINY SPIRAL SPIRE
SPIRES SPIRIT SPIT SPITE SPITS SPLASH SPLAT SPLEEN SPLICE SPLINT SPLIT SPLITS SPOIL SPOILS SPOKE
SPOKEN SPOKES SPONGE SPONGY SPOOF SPOOFS SPOOK SPOOKS SPOOKY SPOOL SPOOLS SPOON SPOONS SPORE SPORES
SPORT SPORTS SPORTY SPOT SPOTS SPOTTY SPOUSE SPOUT SPOUTS SPRAIN SPRANG SPRAWL SPRAY SPRAYS SPREAD
SPREE SPREES SPRIG SPRIGS SPRING SPRINT SPRITE SPROUT SPRUCE SPRUNG SPRY SPUN SPUR SPURN SPURNS
SPURS SPURT SPURTS SPY SPYING SQUAD SQUADS SQUALL SQUARE SQUASH SQUAT SQUATS SQUAWK SQUEAK SQUEAL
SQUID SQUIDS SQUINT SQUIRE SQUIRM SQUIRT SQUISH STAB STABLE STABS STACK STACKS STAFF STAFFS STAG
STAGE STAGED STAGES STAGS STAID STAIN STAINS STAIR STAIRS STAKE STAKED STAKES STALE STALK STALKS
STALL STALLS STAMP STAMPS STANCE STAND STANDS STANK STANZA STAPLE STAR STARCH STARE STARED STARES
STARK STARRY STARS START STARTS STARVE STASH STATE STATED STATES STATIC STATUE STATUS STAVE STAY
STAYED STAYS STEAD STEADY STEAK STEAKS STEAL STEALS STEAM STEAMS STEAMY STEED STEEDS STEEL STEELS
STEELY STEEP STEER STEERS STEIN STEM STEMS STENCH STEP STEPPE STEPS STEREO STERN STEW STEWED STEWS
STICK STICKS STICKY STIES STIFF STIFLE STILL STILT STILTS STING STINGS STINGY STINK STINKS STINKY
STINT STINTS STIR STIRS STITCH STOAT STOATS STOCK STOCKS STOCKY STODGY STOIC STOKE STOKED STOKES
STOLE STOLEN STOMP STOMPS STONE STONES STONY STOOD STOOL STOOLS STOOP STOOPS STOP STOPS STORE STORED
STORES STORK STORKS STORM STORMS STORMY STORY STOUT STOVE STOVES STOW STOWED STOWS STRAIN STRAIT
STRAND STRAP STRAPS STRAW STRAWS STRAY STRAYS STREAK STREAM STREET STRESS STREWN STRICT STRIDE
STRIFE STRIKE STRING STRIP STRIPE STRIPS STRIVE STROBE STRODE STROKE STROLL STRONG STROVE STRUCK
STRUM STRUMS STRUNG STRUT STRUTS STUB STUBBY STUBS STUCK STUD STUDIO STUDS STUDY STUFF STUFFS STUFFY
STUMP STUMPS STUMPY STUN STUNG STUNK STUNS STUNT STUNTS STURDY STY STYLE STYLED STYLES STYLUS SUAVE
SUB SUBBED SUBDUE SUBLET SUBMIT SUBS SUBTLE SUBTLY SUBURB SUBWAY SUCH SUDDEN SUDS SUE SUED SUEDE
SUES SUFFER SUFFIX SUGAR SUGARS SUGARY SUING SUIT SUITE SUITED SUITES SUITOR SUITS SULK SULKED SULKS
SULKY SULLEN SULTAN SULTRY SUM SUMMED SUMMER SUMMIT SUMMON SUMS SUN SUNDAE SUNDRY SUNG SUNK SUNKEN
SUNLIT SUNNED SUNNY SUNS SUNSET SUNTAN SUPER SUPERB SUPPER SUPPLE SUPPLY SURE SURELY SURF SURFED
SURFER SURFS SURGE SURGED SURGES SURLY SURVEY SUSHI SWAB SWABS SWAM SWAMP SWAMPS SWAMPY SWAN SWANKY
SWANS SWAP SWAPS SWARM SWARMS SWAT SWATH SWATHE SWATS SWAY SWAYED SWAYS SWEAR SWEARS SWEAT SWEATY
SWEEP SWEEPS SWEET SWEETS SWELL SWELLS SWEPT SWERVE SWIFT SWIFTS SWIM SWIMS SWINE SWING SWINGS SWIPE
SWIPED SWIPES SWIRL SWIRLS SWISH SWITCH SWIVEL SWOON SWOONS SWOOP SWOOPS SWORD SWORDS SWORE SWORN
SWUM SWUNG SYMBOL SYNTAX SYRUP SYRUPS SYSTEM
TAB TABBY TABLE TABLES TABLET TABOO TABOOS TABS TACIT TACK TACKED TACKLE TACKS TACKY TACO TACOS TACT
TACTIC TAFFY TAG TAGGED TAGS TAIL TAILOR TAILS TAKE TAKEN TAKER TAKES TAKING TALE TALENT TALES TALK
TALKED TALKER TALKS TALL TALLY TALON TALONS TAME TAMED TAMELY TAMER TAMES TAMING TAMPER TAN TANDEM
TANG TANGLE TANGO TANGOS TANGY TANK TANKER TANKS TANNED TANS TAP TAPE TAPED TAPER TAPERS TAPES
TAPING TAPIR TAPIRS TAPPED TAPS TAR TARDY TARGET TARIFF TARMAC TARS TART TARTAN TARTS TASK TASKS
TASSEL TASTE TASTED TASTES TASTY TATTER TATTLE TATTOO TATTY TAUGHT TAUNT TAUNTS TAUT TAVERN TAWNY
TAX TAXED TAXES TAXI TAXING TAXIS TEA TEACH TEACUP TEAK TEAKS TEAL TEALS TEAM TEAMED TEAMS TEAPOT
TEAR TEARS TEARY TEAS TEASE TEASED TEASER TEASES TEDDY TEDIUM TEE TEEN TEENS TEENY TEES TEETER TEETH
TEETHE TELL TELLER TELLS TEMPER TEMPLE TEMPO TEMPOS TEMPT TEMPTS TEN TENANT TEND TENDED TENDER
TENDON TENDS TENNIS TENOR TENORS TENS TENSE TENT TENTH TENTHS TENTS TENURE TEPID TERM TERMS TERROR
TERSE TEST TESTED TESTER TESTS TESTY TETHER TEXT TEXTS THAN THANK THANKS THAT THATCH THAW THAWED
THAWS THE THEE THEFT THEFTS THEIR THEIRS THEM THEME THEMES THEN THEORY THERE THESE THESIS THEY THICK
THIEF THIEVE THIGH THIGHS THIN THING THINGS THINK THINKS THINLY THIRD THIRDS THIRST THIRTY THIS
THORAX THORN THORNS THORNY THOSE THOUGH THRASH THREAD THREAT THREE THREES THREW THRICE THRIFT THRILL
THRIVE THROAT THROB THROBS THRONE THRONG THROW THROWN THROWS THRUM THRUSH THRUST THUD THUDS THUG
THUGS THUMB THUMBS THUMP THUMPS THUS THWACK THWART THY THYME TIARA TIARAS TICK TICKED TICKET TICKLE
TICKS TIDAL TIDBIT TIDE TIDES TIDIED TIDIES TIDILY TIDY TIE TIED TIER TIERS TIES TIGER TIGERS TIGHT
TILE TILED TILES TILING TILL TILLER TILT TILTED TILTS TIMBER TIME TIMED TIMELY TIMER TIMERS TIMES
TIMID TIMING TIN TINDER TINGE TINGES TINGLE TINKER TINKLE TINS TINSEL TINT TINTED TINTS TINY TIP
TIPPED TIPS TIPSY TIPTOE TIRADE TIRE TIRED TIRES TIRING TISSUE TITAN TITANS TITLE TITLED TITLES TOAD
TOADS TOAST TOASTS TODAY TODDLE TOE TOES TOFFEE TOFU TOGA TOGAS TOGGLE TOIL TOILED TOILET TOILS
TOKEN TOKENS TOLD TOLL TOLLED TOLLS TOMATO TOMB TOMBS TOMCAT TOME TOMES TON TONE TONED TONES TONGUE
TONIC TONICS TONING TONS TONSIL TOO TOOK TOOL TOOLS TOOT TOOTED TOOTH TOOTHY TOOTS TOP TOPAZ TOPIC
TOPICS TOPPED TOPPLE TOPS TORCH TORE TORN TORPOR TORQUE TORRID TORSO TORSOS TOSS TOSSED TOSSES TOT
TOTAL TOTALS TOTEM TOTEMS TOTS TOUCAN TOUCH TOUCHY TOUGH TOUPEE TOUR TOURED TOURS TOUSLE TOW TOWARD
TOWED TOWEL TOWELS TOWER TOWERS TOWING TOWN TOWNS TOWS TOXIC TOXIN TOXINS TOY TOYED TOYING TOYS
TRACE TRACED TRACER TRACES TRACK TRACKS TRACT TRACTS TRADE TRADED TRADER TRADES TRAGIC TRAIL TRAILS
TRAIN TRAINS TRAIT TRAITS TRAM TRAMP TRAMPS TRAMS TRANCE TRAP TRAPS TRASH TRAUMA TRAVEL TRAWL TRAWLS
TRAY TRAYS TREAD TREADS TREAT TREATS TREATY TREBLE TREE TREES TREK TREKS TREMOR TRENCH TREND TRENDS
TRENDY TRIAL TRIALS TRIBAL TRIBE TRIBES TRICE TRICK TRICKS TRICKY TRIED TRIES TRIFLE TRILL TRILLS
TRIM TRIMS TRIO TRIOS TRIP TRIPLE TRIPOD TRIPS TRITE TRIVIA TROD TROIKA TROLL TROLLS TROOP TROOPS
TROPHY TROPIC TROT TROTS TROUGH TROUPE TROUT TROVE TROVES TROWEL TRUANT TRUCE TRUCES TRUCK TRUCKS
TRUDGE TRUE TRUER TRUISM TRULY TRUNK TRUNKS TRUST TRUSTS TRUSTY TRUTH TRUTHS TRY TRYING TUB TUBA
TUBAS TUBBY TUBE TUBER TUBERS TUBES TUBS TUCK TUCKED TUCKS TUFFET TUFT TUFTED TUFTS TUG TUGGED TUGS
TULIP TULIPS TUMBLE TUMMY TUMULT TUNA TUNAS TUNDRA TUNE TUNED TUNER TUNERS TUNES TUNIC TUNICS TUNING
TUNNEL TURBAN TURBO TURF TURFS TURKEY TURN TURNED TURNIP TURNS TURRET TURTLE TUSK TUSKED TUSKS
TUSSLE TUTOR TUTORS TUXEDO TWANG TWANGS TWEAK TWEAKS TWEED TWEET TWEETS TWELVE TWENTY TWICE TWIG
TWIGGY TWIGS TWILL TWIN TWINE TWINES TWINGE TWINS TWIRL TWIRLS TWIST TWISTS TWISTY TWIT TWITCH TWO
TWOS TYCOON TYING TYPE TYPED TYPES TYPING TYPIST TYRANT
UDDER UDDERS UGLY ULTRA UMBER UMPIRE UNABLE UNBEND UNBOLT UNCLE UNCLES UNCLOG UNCOIL UNCORK UNCURL
UNCUT UNDER UNDID UNDO UNDONE UNDUE UNDULY UNEASE UNEASY UNEVEN UNFAIR UNFIT UNFOLD UNFURL UNHOOK
UNHURT UNIFY UNION UNIONS UNIQUE UNISON UNIT UNITE UNITED UNITES UNITS UNITY UNJUST UNKIND UNLACE
UNLESS UNLIKE UNLIT UNLOAD UNLOCK UNMASK UNPACK UNPAID UNPLUG UNREAD UNREAL UNREST UNRIPE UNROLL
UNRULY UNSAFE UNSAID UNSEAT UNSEEN UNSOLD UNSUNG UNSURE UNTIDY UNTIE UNTIED UNTIES UNTIL UNTO UNTOLD
UNTRUE UNUSED UNVEIL UNWARY UNWELL UNWIND UNWISE UNWRAP UNZIP UPBEAT UPDATE UPEND UPHELD UPHILL
UPHOLD UPKEEP UPLAND UPLIFT UPLOAD UPON UPPER UPROAR UPROOT UPSET UPSETS UPSHOT UPSIDE UPTAKE UPTOWN
UPTURN UPWARD URBAN URCHIN URGE URGED URGENT URGES URGING URN URNS USABLE USAGE USAGES USE USED
USEFUL USER USERS USES USHER USHERS USING USUAL USURP UTMOST UTOPIA UTTER UTTERS
VACANT VACATE VACUUM VAGUE VAIN VAINLY VALE VALES VALET VALETS VALID VALISE VALLEY VALOR VALUE
VALUED VALUES VALVE VALVES VAN VANDAL VANE VANES VANISH VANITY VANS VAPID VAPOR VAPORS VARIED VARIES
VARY VASE VASES VAST VASTLY VAT VATS VAULT VAULTS VECTOR VEER VEERED VEERS VEGAN VEIL VEILED VEILS
VEIN VEINS VELLUM VELVET VENDOR VENEER VENOM VENOMS VENT VENTED VENTS VENUE VENUES VERB VERBAL VERBS
VERGE VERGES VERIFY VERMIN VERSE VERSES VERSUS VERTEX VERVE VERY VESSEL VEST VESTS VET VETO VETS VEX
VEXED VEXES VEXING VIA VIABLE VIAL VIALS VICAR VICE VICES VICTIM VICTOR VIDEO VIDEOS VIE VIEW VIEWED
VIEWER VIEWS VIGIL VIGILS VIGOR VIKING VILE VILLA VILLAS VIM VINE VINES VINYL VINYLS VIOLA VIOLAS
VIOLET VIOLIN VIPER VIPERS VIRAL VIRTUE VIRUS VISAGE VISION VISIT VISITS VISOR VISORS VISTA VISTAS
VISUAL VITAL VIVID VIXEN VIXENS VOCAL VOCALS VOGUE VOICE VOICED VOICES VOID VOIDS VOLE VOLES VOLLEY
VOLT VOLTS VOLUME VORTEX VOTE VOTED VOTER VOTERS VOTES VOTING VOUCH VOW VOWED VOWEL VOWELS VOWING
VOWS VOYAGE
WACKY WAD WADDLE WADE WADED WADER WADERS WADES WADING WADS WAFER WAFERS WAFFLE WAFT WAFTED WAFTS WAG
WAGE WAGED WAGER WAGERS WAGES WAGGED WAGGLE WAGING WAGON WAGONS WAGS WAIL WAILED WAILS WAIST WAISTS
WAIT WAITED WAITER WAITS WAIVE WAKE WAKEN WAKENS WAKES WAKING WALK WALKED WALKER WALKS WALL WALLET
WALLOP WALLOW WALLS WALNUT WALRUS WALTZ WAND WANDER WANDS WANE WANED WANES WANING WANT WANTED WANTS
WAR WARBLE WARD WARDEN WARDS WARILY WARM WARMED WARMER WARMLY WARMS WARMTH WARN WARNED WARNS WARP
WARPED WARPS WARREN WARS WART WARTS WARTY WARY WAS WASH WASHED WASHER WASHES WASHY WASP WASPS WASTE
WASTED WASTES WATCH WATER WATERS WATT WATTS WAVE WAVED WAVER WAVERS WAVES WAVING WAVY WAX WAXED
WAXEN WAXES WAXING WAXY WAY WAYLAY WAYS WEAK WEAKEN WEAKER WEAKLY WEALTH WEAPON WEAR WEARS WEARY
WEASEL WEAVE WEAVER WEAVES WEB WEBBED WEBS WED WEDDED WEDGE WEDGED WEDGES WEDS WEE WEED WEEDED WEEDS
WEEDY WEEK WEEKLY WEEKS WEEP WEEPS WEEPY WEEVIL WEIGH WEIGHS WEIGHT WEIRD WELD WELDED WELDER WELDS
WELL WELLS WENT WEPT WERE WEST WET WETTER WHACK WHACKS WHALE WHALER WHALES WHARF WHARFS WHAT WHEAT
WHEEL WHEELS WHEEZE WHELK WHELKS WHEN WHENCE WHERE WHET WHEY WHICH WHIFF WHIFFS WHILE WHIM WHIMS
WHIMSY WHINE WHINED WHINES WHINNY WHIP WHIPS WHIRL WHIRLS WHISK WHISKS WHITE WHITEN WHITES WHIZ WHO
WHOA WHOLE WHOLLY WHOM WHOOP WHOOSH WHOSE WHY WICK WICKED WICKER WICKET WICKS WIDE WIDELY WIDEN
WIDENS WIDER WIDEST WIDGET WIDOW WIDOWS WIDTH WIDTHS WIELD WIELDS WIFE WIG WIGGLE WIGS WIGWAM WILD
WILDER WILDLY WILL WILLOW WILT WILTED WILTS WILY WIMPY WIN WINCE WINCED WINCES WINCH WIND WINDOW
WINDS WINDY WINE WINERY WINES WING WINGED WINGS WINK WINKED WINKS WINNER WINS WINTER WINTRY WIPE
WIPED WIPER WIPERS WIPES WIPING WIRE WIRED WIRES WIRING WIRY WISDOM WISE WISELY WISER WISEST WISH
WISHED WISHES WISP WISPS WISPY WIT WITCH WITH WITHER WITHIN WITS WITTY WIVES WIZARD WOBBLE WOBBLY
WOE WOEFUL WOES WOK WOKE WOKEN WOKS WOLF WOLVES WOMAN WOMB WOMBAT WOMEN WON WONDER WOO WOOD WOODED
WOODEN WOODS WOODY WOOED WOOING WOOL WOOLEN WOOLLY WOOLS WOOS WOOZY WORD WORDS WORDY WORE WORK
WORKED WORKER WORKS WORLD WORLDS WORM WORMS WORMY WORN WORRY WORSE WORSEN WORST WORTH WORTHY WOULD
WOUND WOUNDS WOVE WOVEN WOW WRAITH WRAP WRAPS WRATH WREAK WREATH WRECK WRECKS WREN WRENCH WRENS
WREST WRETCH WRING WRINGS WRIST WRISTS WRITE WRITER WRITES WRITHE WRONG WRONGS WROTE WRUNG WRY WRYLY
WYVERN
YACHT YACHTS YAK YAKS YAM YAMS YANK YANKED YANKS YAP YAPPED YAPS YARD YARDS YARN YARNS YARROW YAWN
YAWNED YAWNS YEAH YEAR YEARLY YEARN YEARNS YEARS YEAST YEASTS YELL YELLED YELLOW YELLS YELP YELPED
YELPS YEOMAN YES YET YETI YETIS YEW YEWS YIELD YIELDS YODEL YODELS YOGA YOGURT YOKE YOKES YOLK YOLKS
YONDER YORE YOU YOUNG YOUR YOURS YOUTH YOUTHS YUCCA YUMMY
ZANY ZAP ZAPPED ZAPS ZEAL ZEALOT ZEBRA ZEBRAS ZEN ZENITH ZEPHYR ZERO ZEROES ZEROS ZEST ZESTY ZIGZAG
ZINC ZING ZINNIA ZIP ZIPPED ZIPPER ZIPPY ZIPS ZITHER ZODIAC ZOMBIE ZONAL ZONE ZONES ZONING ZOO ZOOM
ZOOMED ZOOMS ZOOS
