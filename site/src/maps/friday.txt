========================D=======================
!!!!!!!!!!!!!!!!!!!!!!!!!!!!!!!!!!!!!!!!!!!!!!!!
================================================
======BB=====BB===================BB=====BB=====
%%%%%%%%%%%%%%%%%%%%%,,,,,,,%%%%%%%%%%%%%%%%%%%%
#####################,o,,,o,####################
#####################,,,,,,,####################
#####################,o,,,o,####################
#####################,,,,,,,####################
#####################T,,,,,T####################
#####################,,,,,,,####################
######################,.|.,#%%%%%%%%%%%%%%%%%%%%
########;;;;;Y;;;;####T.|.,#%%,,,,%%%%%%%%%%%%%%
########;Y;;;;;;Y;####,.|.,#%%,%%,%%%%%%%%%%%%%%
########;;;;;;;;;;####,.|.,,,,,%%,,,,,%%%%%%%%%%
########;;;~~~~;;;####,.|.,#%%%%%%%%%,%%%%%%%%%%
########;;;~~~~;;;####,.|.,#~~~~~~~~~,~~~~~~~~~~
########;;;~~~~;;;####,C|.T#~~~~~~~~~,,,,,,,,~~~
########;;;;;;;;;;####,C|.,#~~~~~~~~~~~~~~~~,~~~
########;Y;;;;;;Y;####,C|C,#~~~~~~~~~~~~,,,,,~~~
########;;;;;;;;;;####,.|C,#~~~~~~~~~~~~,~~~~~~~
######################,.|C,#############,#######
##################################,,MM:,,,:MM:##
##################################,,:::,,,::::##
##,,,,,,T,,,,,,,,,,,,,,T,,,,,,,,,,,,:::,,,:::M##
##C..............CCC..............,,,,,,,,,::M##
##C-------------------------------,,,,,,,,,:::##
##C.......CCC.............CCC.....,,,,,,,,,:::##
##,,,,,,,,,,,,,T,,,,,,,,,,,,,,,T,,,,,,,,,,,:::##
#####,############################,,MM,,MM,:::##
#####,##########################################
#####,,,,,###,,,,,,#####;;;;;Y;;;###############
#########,###,####,#####;Y;;;;;;;###############
#########,###,####,#####;;;;;;;Y;###############
#########,###,#MM,,,,T##########################
#########,,,,,#::,,,,,,,,,T,,,,,,,,,,T,,,,,,,,,,
###############::,,,,,............,,,,..CCC.....
###############,,,,,,,------------,,,,----------
###############,,,,,,,.....CCC....,,,,..........
###############T,,,,,,,,,,,,,,,,,,T,,,,,,,,,T,,,
