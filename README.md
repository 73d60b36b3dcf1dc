# Stripboard Layout Planner

Fits parts, jumpers and cuts onto a stripboard, in a terminal.
