# The traditional cut test: 300 beans from every lot, whatever the depot's record.

defects mouldy > slaty > insect > germinated > flat
tally other = insect + germinated + flat

grade I           passes if mouldy <= 3% and slaty <= 3% and other <= 3%
grade II          passes if mouldy <= 4% and slaty <= 8% and other <= 6%
grade substandard fails otherwise

inspection strict
  draw 300 and decide

start strict
