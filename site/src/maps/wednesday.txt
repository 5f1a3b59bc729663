====================================D=======
!!!!!!!!!!!!!!!!!!!!!!!!!!!!!!!!!!!!!!!!!!!!
============================================
====BB=====BB=====BB=====BB=================
%%%%%%%%%%%%%%%%%%%%%%%%%%%%%%%%%,,,,,,,%%%%
#################################,,,,,,,####
##############;;;;;Y;;;;;########T,,,,,T####
##############;Y;;;;;;;Y;########,,,,,,,####
##############;;;;;;;;;;;########T,,,,,T####
#################################,,,,,,,####
#,C|.,############################,.|.,#####
#,C|.,:MM:MM::MM::MM::MM::MM######,.|.,#####
#,C|.,::::::::::::::::::::::######,C|.T#####
#,.|.,,,,,,,,:::::::::::::::#;;;;#,C|.,#####
#,.|.,,,,,,,,::::,,,,,,,,,:M#;Y;;#,C|.,#####
#,.|.,,,,,,,,::::,,,,,,,,,:M#;;;;#,.|.,#####
#T.|.,::::,,,:MM:,,,,,,,,,::#;;;;#,.|.,#####
#,.|C,:MM:,,,::::,,,:::,,,:M#;;Y;#,,,,T#####
#,.|C,::::,,,::::,,,MM:,,,:M#;;;;#,,,,,#####
#,.|C,::::,,,:MM:,,,:::,,,::######,,,,,#####
#,.|.,:MM:,,,::::,,,:::,,,::######T,,,,#####
#,.|.,::::,,,,,,,,,,:M:,,,,,######,.|.,#####
#T,,,,::::,,,,,,,,,,:M:,,,,,,,,###,.|C,#####
#,,,,,::::,,,,,,,,,,:::,,,,,##,###,.|C,#####
#,,,,,:MM:::::::::::::::::::##,###,.|C,#####
#,,,,T:::::MM::MM:::MM::MM::##,###,.|.,#####
#,.|.,########################,###,.|.,#####
#,C|.,########################,,,,,.|.T#####
#,C|.,######;;;;Y;;;;;;###########,.|.,#####
#,C|.,######;Y;;;;;;Y;;###########,.|C,#####
#,.|.T######;;;;;;;;;;;###########,.|C,#####
#,.|.,############################,.|C,#####
#,.|.,######################################
