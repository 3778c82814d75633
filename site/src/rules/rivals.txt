ASH AXE BAM BOG BOP ELM FIG FIR FLY FOG FUR HEX HIT HOG ICE IVY JAB JAW JET KEG LUG MAW MOB MUD NIP
OAK ORE PAW POW RAM REX RIP SKY SUN TAR TOE TUG VEX WAR YAK YAM ZAP ZIP

BASH BOLT BONE BOOM BUMP CLAW CLAY CRAG DASH DAWN DUNE DUSK DUST FANG FERN FIRE FIST FURY GALE GNAW
GRIT HAIL HAZE HOOF HOWL HULK IRON JOLT KICK LASH LAVA MANE MAUL MESA MOSS OOZE PEAK RAGE ROAR ROCK
RUSH SAND SCAR SILT SLAM SNAP SPUR TANK THUD TUSK VINE WHAM WILD YOWL

AMBER ANVIL BARGE BLAST BLAZE BRAWL BRAWN BRIAR CHOMP CLANG CLASH CLIFF CRASH CRUSH EMBER FLAME
FLINT FRILL FROST GIANT GNASH GROWL GRUFF GRUNT HAVOC HEAVE IVORY KNOCK LANCE LUNGE MAGMA MIGHT
QUAKE RIDGE SHALE SHOVE SLATE SMASH SNARL SNORT SPARK SPIKE STOMP STORM SWAMP TALON THORN THUMP
TITAN VALOR WHACK WRATH

BASALT BATTLE BELLOW BOUNCE CANYON CHARGE CINDER COBBLE CRATER CRUNCH FIERCE FOSSIL FRENZY GEYSER
GRAVEL GRUMPY HAMMER HURTLE JAGGED JOSTLE MALLET MARBLE MAYHEM MENACE METEOR MIGHTY MUSCLE NETTLE
PEBBLE PUMMEL QUARTZ RATTLE RAVINE RUBBLE RUCKUS RUMBLE SAVAGE TACKLE TANGLE THRASH THWACK TIMBER
TREMOR TUMBLE TUNDRA TUSSLE TYRANT WALLOP

ANCIENT BEDROCK BLUSTER BOULDER BRACKEN BRAMBLE BRISTLE BRUISER BULWARK CLOBBER CRACKLE CYCLONE
FLATTEN FURNACE GLACIER GOLIATH GRANITE GRIZZLE GRUMBLE HULKING INFERNO MAMMOTH MONARCH MONSOON
OUTRAGE RAMPAGE RAMPART SCUFFLE SHATTER SWAGGER TEMPEST THICKET THISTLE THUNDER TORNADO TORRENT
TRAMPLE TWISTER TYPHOON VALIANT VOLCANO WARRIOR WHIRLER WRANGLE WRESTLE
