date,depot,lot,beans,defects
2026-10-05,Tafo,T-1,100,#20 flat; #42 slaty
2026-10-05,Tafo,T-1,100,#7 mouldy; #10 insect
2026-10-05,Tafo,T-1,100,#13 slaty; #47 germinated
2026-10-05,Bekwai,B-1,100,#5 mouldy + slaty; #9 mouldy; #12 mouldy; #28 mouldy; #31 slaty + flat; #54 mouldy; #55 insect; #56 mouldy; #65 mouldy + insect; #71 slaty
2026-10-05,Bekwai,B-1,100,#14 germinated; #16 mouldy; #19 mouldy; #24 slaty; #40 mouldy; #70 mouldy + slaty; #72 slaty; #74 mouldy; #88 slaty
2026-10-05,Bekwai,B-1,100,#32 flat; #39 slaty; #41 mouldy; #47 mouldy; #59 mouldy; #60 mouldy; #75 mouldy; #100 mouldy
2026-10-12,Tafo,T-2,100,#10 slaty; #16 flat; #37 mouldy; #78 mouldy
2026-10-13,Tafo,T-2,100,#6 insect; #54 slaty; #63 mouldy + germinated
2026-10-13,Tafo,T-2,100,#44 mouldy; #45 slaty; #89 slaty
2026-10-19,Bekwai,B-2,100,#8 insect; #9 slaty; #12 mouldy; #35 mouldy; #61 slaty; #86 slaty; #90 slaty
2026-10-20,Bekwai,B-3,100,#3 mouldy; #15 germinated; #22 slaty; #45 mouldy; #46 slaty; #60 mouldy; #79 slaty; #86 mouldy
2026-10-22,Bekwai,B-2,100,#18 slaty; #22 mouldy; #36 slaty; #52 slaty; #56 slaty; #58 slaty; #71 slaty; #91 flat
2026-10-22,Bekwai,B-2,100,#1 insect; #2 mouldy; #24 slaty; #30 mouldy; #34 slaty; #37 slaty; #63 slaty; #76 slaty
2026-11-02,Tafo,T-3,100,#84 insect
2026-11-02,Tafo,T-3,100,#87 mouldy + flat; #95 slaty
2026-11-02,Tafo,T-3,100,#51 flat
2026-11-03,Bekwai,B-4,100,#14 mouldy; #62 slaty; #82 germinated
2026-11-03,Bekwai,B-4,100,#27 slaty; #57 slaty
2026-11-03,Bekwai,B-4,100,#1 insect; #7 mouldy; #14 slaty
2026-11-16,Bekwai,B-5,100,#4 mouldy; #10 slaty; #47 mouldy; #79 mouldy
2026-11-16,Bekwai,B-5,100,#15 insect; #16 slaty; #45 mouldy; #47 mouldy; #61 slaty; #78 mouldy + slaty
2026-11-16,Bekwai,B-5,100,#34 flat; #44 mouldy; #95 slaty; #96 mouldy
2026-11-18,Bekwai,B-5,100,#27 mouldy; #68 slaty
2026-11-18,Bekwai,B-5,100,#4 mouldy; #68 germinated; #98 mouldy
2026-11-18,Bekwai,B-5,100,#12 mouldy; #34 slaty; #90 slaty
2026-12-01,Bekwai,B-6,100,#29 slaty; #69 flat
2026-12-01,Bekwai,B-6,100,#43 slaty; #65 mouldy
2026-12-01,Bekwai,B-6,100,#98 insect
2026-12-07,Tafo,T-4,100,#25 mouldy; #31 slaty
2026-12-07,Tafo,T-4,100,#4 slaty; #26 mouldy; #30 mouldy; #36 flat; #46 mouldy; #64 mouldy; #67 mouldy; #94 slaty
2026-12-07,Tafo,T-4,100,#11 mouldy; #14 mouldy; #26 insect; #29 mouldy; #30 mouldy; #47 mouldy + germinated; #61 slaty
2026-12-30,Bekwai,B-7,100,#11 mouldy; #16 slaty; #50 germinated; #85 slaty
2027-01-04,Bekwai,B-7,100,#23 slaty; #56 insect
2027-01-04,Bekwai,B-7,100,#12 slaty; #43 mouldy
2027-01-05,Tafo,T-5,100,#51 mouldy; #60 flat
2027-01-05,Tafo,T-5,100,#11 slaty
2027-01-05,Tafo,T-5,100,#17 slaty + flat; #22 mouldy
