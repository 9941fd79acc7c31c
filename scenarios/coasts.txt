voter e1 east
voter e2 east
voter w1 west
voter w2 west
client ann east
client bob west
coordinator hub

delay east west 30ms
delay east hub 10ms
delay west hub 40ms

propose 0ms ann tea
propose 0ms bob coffee
