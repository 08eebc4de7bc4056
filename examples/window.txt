# the window
time
화수목금토 10:00-19:00 | 어서 오세요!
월 | 오늘은 쉽니다
금 22:00-02:00 | 밤 글씨 교실
2027-02-06..2027-02-09 only | 새해 복 많이 받으세요
10:00-10:30 | 여러분 안녕하십니까
