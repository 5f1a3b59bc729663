===============================D========
!!!!!!!!!!!!!!!!!!!!!!!!!!!!!!!!!!!!!!!!
========================================
======BB=====BB=====BB==================
%%%%%%%%%%%%%%%%%%%%%%%%%%%%,,,,,,,%%%%%
###################;;;;;;Y##,,,,,,,#####
###################;Y;;;;;##T,,,,,T#####
###################;;;;Y;;##,,,,,,,#####
###################;;;;;;;##,,,,,,,#####
############################,,,,,,,#####
###############,,,,T,,,,T,,,,,,,,,,,,T,,
###############CCC......................
##%%%%%%%%%%%%%-------------------------
##%;;;;Y;;;;;%%..........CCC........CCC.
##%;Y;;;;;Y;;%%,,T,,,,,,,,,,,,,,,T,,,,,,
##%;;;;;;;;;Y%%%%%%%%,%%%%%%%%%%%%%%%###
##%%%%%%%%%%%%%%%%%%%,%%%%%%%%Y;;;;Y%###
##%;;;;Y;;;;;;;;%%%%%,%%%%%%%%;;~~;;%###
##%~~~;;;;;Y;;;;%,,,%,,,,,,,%%;;~~;;%###
##%~~~;;;;;;;;;;%%%,%,%%%%%,%%;;;;;Y%###
##%~~~;;,,,,,,,,%%%,%,,,,%%,%%%%%%%%%###
##%~~~;;,,,,,,,,,,,,%%%%%%%,%%%%%%%%%###
##%~~~;;,,,,,,,,%%%,%%%,,,,,%%%,%;;;%###
##%~~~;;,,,;;;;;%%%,%%%,%%%,%%%,%;Y;%###
##%~~~;;,,,;~~~~%%%,%%%,%%%,%%%,%;;;%###
##%;;;;;,,,;~~~~%%%,%%%,%%%,%%%,%;;;%###
##%;Y;;;,,,;~~~~%%%,,,,,%%%,,,,,%Y;;%###
##%;;;Y;,,,;~~~~%%%%%%%%%%%%%%%%%;;;%###
##%%%%%%,,,%%%%%%%%%%%%%%%%%%%%%%%%%%###
###,,,,o,,,o,,T,,,,,,,,,,,,T,,,,,,,,,,,,
###CCC.............CCC..,,,,...CCC......
###---------------------,,,,------------
###............CCC......,,,,............
###,T,,,,,,,,,,,,,,,,,,,T,,,,,T,,,,,T,,,
