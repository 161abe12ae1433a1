0 product 羊毛大衣
2 say 小雨 来了来了
3 say 阿杰 怎么这么好看
4 say 桃子 主播这件多少钱？
4 say 木木 多少钱啊
4 say 阿杰 请问 多 少 钱
5 say 小雨 会起球吗
6 say 圆圆 身高160体重120斤穿什么码
6 say 乐乐 666666
7 say 安安 身高160，体重130斤穿什么码
7 say 桃子 身高160 体重120斤 穿什么码呀
8 say 大刘 什么时候发货
8 say 大刘 什么时候发货
9 say 大刘 什么时候发货？？？
9 say 木木 多少钱
10 say 乐乐 啥时候发货
11 say 安安 主播什么时候发货呢
12 say 阿杰 有XL吗
13 say 木木 有L码吗

30 product 围巾
32 say 圆圆 有ｘｌ的吗
36 say 桃子 这个多少钱
37 say 小雨 多少钱😍
38 say 乐乐 买了买了
39 say 安安 多少钱
40 say 木木 多少钱呀
55 say 大刘 什么时候发货
