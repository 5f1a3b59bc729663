========D=========================================
!!!!!!!!!!!!!!!!!!!!!!!!!!!!!!!!!!!!!!!!!!!!!!!!!!
==================================================
==================BB=====BB=====BB=====BB=====BB==
%%%%%,,,,,,,%%%%%%%%%%%%%%%%%%%%%%%%%%%%%%%%%%%%%%
#####,,,,,,,######################################
#####T,,,,,T##;;;;;;;;;###########################
#####,,,,,,,##;Y;;;;;Y;###########################
#####,,,,,,,##;;;;;;;;;###########################
#####,,,,,,,##;;;;Y;;;;###########################
#####T,,,,,T##;;;;;;;;;###########################
#####,,,,,,,##;;;;;;Y;;###########################
########,#########################################
~~~~~~~~,~~~~~~~~~~~~~~~~~~~~~~~~~~~~~~~~~~~~~~~~~
~~~~~~~~,,,~~~~~~~~~~~~~~~~~~~~~~~~~~~~~~~~~~~~~~~
~~~~~~~~~~,~~~~~~~~~;;;;Y;;;;Y;~~~~~~~~~~~~~~~~~~~
~~~~~~~~~~,,,,~~~~~~;Y;;;;;;;;;~~~~~~~~~~~~~~~~~~~
~~~~~~~~~~~~~,~~~~~~;;;;;;;Y;;;~~~~~~~~~~~~~~~~~~~
~~~~~,,,,,,,,,~~~~~~~~~~~~~~~~~~~~~~~~~~~~~~~~~~~~
~~~~~,~~~~~~~~~~~~~~~~~~~~~~~~~~~~~~~~~~~~~~~~~~~~
###,,,,,,,,,,T,,,,,,,T,,,,,,,T,,,,,,,T,,,,,,,T####
###,,,,,,,,,.....CCC.............CCC....,,,,,,####
###,,,,,,,,,----------------------------,,,,,,####
###,,,,,,,,,............CCC.............,,,,,,####
###T,,,,,,T,,,,,,,,,,,,,,,,,,,,,,,,,,,,,,,,,,,####
~~~~~~~~~~~~~~~~~~~~~~~~~~~~~~~~~~~~~~~~~~,~~~~~~~
~~~~~~~~~~~~~~~~~~~~~~~~~~~~~~~~~~~~~~~~~~,,,,,~~~
~~~~~~~~~~~~~~~~~~~~~~~~~~~~~~~~~~~~~~~~~~~~~~,~~~
~~~~~~~~~~~~~~~~~~~~~~~~~~~~~~~~~~~~~~~~~~,,,,,~~~
~~~~~~~~~~~~~~~~~~~~~~~~~~~~~~~~~~~~~~~~~~,~~~~~~~
,,,,,,,,,,,,,,,,,,,,,,,,,,,,,,,,,,,,,,o,,,,,,o####
..............,,,,...CCC.............,,,,,,,,,####
--------------,,,,-------------------,,,,,,,,,####
......CCC.....,,,,...........CCC.....,,,,,,,,,####
,,,,T,,,,,,T,,,,,,,T,,,,,,,T,,,,,,T,,,o,,,,,,o####
