# Five offices, each with a voter and a client.
voter virginia virginia
voter oregon   oregon
voter dublin   dublin
voter tokyo    tokyo
voter mumbai   mumbai

client vera virginia
client omar oregon
client dara dublin
client taro tokyo
client mira mumbai

coordinator dublin

# Delays are one way.
delay virginia oregon 35ms
delay virginia dublin 34ms
delay virginia tokyo  74ms
delay virginia mumbai 93ms
delay oregon   dublin 60ms
delay oregon   tokyo  49ms
delay oregon   mumbai 110ms
delay dublin   tokyo  101ms
delay dublin   mumbai 61ms
delay tokyo    mumbai 63ms
jitter 4ms

# One proposal by itself, then two together, then three.
propose 0ms    mira book room 4
propose 1000ms taro deploy v2
propose 1005ms dara freeze deploys
propose 3000ms vera set price 10
propose 3000ms omar set price 12
propose 3010ms mira set price 9
