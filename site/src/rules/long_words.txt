AIRPLANE ALLIGATOR ALPHABET AMULET ANTELOPE ANTHEM ARMCHAIR ARTICHOKE ASPHALT AWESOME BANDAGE BANDIT
BARITONE BATHTUB BEDROOM BEEFSTEAK BIRDCAGE BOBCAT BOOKCASE BOOMERANG BRACKEN BUFFALO BUNGALOW
BURRITO BUTTERCUP BUTTERNUT CABINET CANYON CAPSTAN CARBON CARTON CATSUP CHICKEN CHICKPEA COLESLAW
CORNBREAD COSTUME COWSLIP CURTAIN DENTIST DOCTOR DONKEY DOORMAT DUNGEON DUSTPAN FANFARE FLAGSHIP
FOXGLOVE FURNACE GARLAND GEMSTONE GOBLET GOBLIN GOLDFINCH HAILSTONE HAIRPIN HAMLET HAWTHORN HAYSTACK
HAZELNUT HELMET HEMLOCK HERMIT HONEYDEW HORNET HORSETAIL ICEBERG ISLAND JAWBONE JELLYFISH KEYSTONE
KITCHEN LADYBUG LEGUME LIMESTONE LOLLIPOP LULLABY MAGNET MAGPIE MANDRAKE MANGROVE MARIGOLD MASCOT
MAYHEM MEATBALL MEATLOAF MERMAID MESSAGE MILESTONE MOONBEAM MOORHEN MUSEUM MUSHROOM MUSKRAT MUSTACHE
NAPKIN NECKLACE NIGHTFALL NOTEBOOK ORCHARD ORCHID PADLOCK PALACE PANCAKE PANTHER PANTRY PARADOX
PARSNIP PARTRIDGE PASTIME PAWNSHOP PEASANT PENDANT PIECRUST PIGEON PIGLET PIGTAIL PILGRIM PIRATE
POISON POLECAT POTATO PUMPKIN QUICKSAND RAINBOW RAINFALL RAMPART RAPTOR ROWBOAT SAILBOAT SANDBOX
SCARECROW SEASHELL SEASHORE SHERBET SHIPMATE SKYLARK SNOWFLAKE SNOWMAN SONGBIRD SORBET SOURDOUGH
SOYBEAN SPARROW SPOONBILL STARLIT SUNBURN TAILBONE TANTRUM TAPESTRY TAXICAB TEACUP TEMPLATE TERRAPIN
THOUSAND TOADSTOOL TOMATO TOMBSTONE TOMCAT TORNADO TOUCAN TUGBOAT TUXEDO VITAMIN WAGTAIL WARDROBE
WARTHOG WHIRLPOOL WHIRLWIND WINDMILL WINDOW WINGSPAN WISHBONE WOODLAND
