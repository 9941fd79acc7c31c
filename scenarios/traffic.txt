# The offices of offices.txt, with rates in place of a schedule.
voter virginia virginia
voter oregon   oregon
voter dublin   dublin
voter tokyo    tokyo
voter mumbai   mumbai

client vera virginia
client omar oregon
client dara dublin
client taro tokyo
client mira mumbai

coordinator dublin

# Delays are one way.
delay virginia oregon 35ms
delay virginia dublin 34ms
delay virginia tokyo  74ms
delay virginia mumbai 93ms
delay oregon   dublin 60ms
delay oregon   tokyo  49ms
delay oregon   mumbai 110ms
delay dublin   tokyo  101ms
delay dublin   mumbai 61ms
delay tokyo    mumbai 63ms
jitter 4ms

# Proposals per second. Vera has no rate, so she never proposes.
rate omar 0.1
rate dara 0.05
rate taro 0.25
rate mira 0.1
