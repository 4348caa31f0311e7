# Cut a little, and cut more only when the result is borderline.

defects mouldy > slaty > insect > germinated > flat
tally other = insect + germinated + flat

grade I           passes if mouldy <= 3% and slaty <= 3% and other <= 3%
grade II          passes if mouldy <= 4% and slaty <= 8% and other <= 6%
grade substandard fails otherwise

inspection light
  draw 100 and decide if clear by 2%
  draw 100 and decide if clear by 1%
  draw 100 and decide

inspection strict
  draw 300 and decide if clear by 1% under and 0.5% over
  draw 300 and decide

start light
switch to strict when 2 of the last 5 lots did not pass
switch to light when 3 of the last 3 lots passed

# Lots that begin on or after this day get a larger first draw.
revised 2027-01-01

inspection light
  draw 150 and decide if clear by 1.5%
  draw 150 and decide
