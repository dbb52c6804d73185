apple	red
pear	green
