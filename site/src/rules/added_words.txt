APP APPS BLED CLUNG COLORS COP COPS DADS EMOJI FLATS HAVE LIED MATH MOM MOMS OAF OTHERS RIDDEN SEEN
SHOWED TALLER
