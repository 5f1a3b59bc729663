========D=================================
!!!!!!!!!!!!!!!!!!!!!!!!!!!!!!!!!!!!!!!!!!
==========================================
==================BB=====BB=====BB=====BB=
%%%%%,,,,,,,%%%%%%%%%%%%%%%%%%%%%%%%%%%%%%
#####,,,,,,,##;;;;;#######################
#####T,,,,,T##;Y;;;#######################
#####,,,,,,,##;;;Y;#######################
#####T,,,,,T##;;;;;#######################
#####,,,,,,,##%%%%%#######################
##,,,,,,,,,,,,,,T,,,,,,,,,,T,,,,,,,,,,T,##
##..................,,,,.............CCC##
##------------------,,,,----------------##
##CCC.........CCC...,,,,...CCC..........##
##,,T,,,,,,,,,T,,,,,,,,,,T,,,,,,,,,,,,,,##
##################################,#######
##################################,#######
#####################;;;;Y;#######,#######
;;;;;;;;Y;###########;Y;;;;###,,,,,#######
;Y;~~~~;;;###########;;;Y;;###,###########
;;;~~~~;;;####################,###########
Y;;;;;;;Y;####################,###########
;;;;;;;;;;###############,T,,,,,,T########
,,,T,,,,,,,T,,,T,,,,,,,,,,,,,,,,,,########
...........,,,,,..CCC....,,,,,,,,,########
-----------,,,,,---------,,,,,,,,,########
.....CCC...,,,,,.........,,,,,,,;;########
,,,,,,,,,,,T,,,T,,,,T,,,,,,,,,,,;Y########
#########################,,T,,,,;;########
