0 answer [] 包邮吗|包邮么 => 全国包邮，偏远地区除外
0 product 羊毛大衣
2 say 小雨 会起球吗
4 say 桃子 主播这件多少钱？
5 say 木木 多少钱啊
6 answer [羊毛大衣] 多少钱|什么价 => 到手199元！
7 say 阿杰 什么价
8 say 木木 什么价
9 say 圆圆 请问包邮吗
9 say 安安 新疆包邮吗
20 withdraw 2
30 say 乐乐 多少钱
