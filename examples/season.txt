# Bat's flock
limit 6.25%
buck MN-301 2
buck MN-201 1
doe MN-302
doe MN-104
doe MN-202
doe MN-102
