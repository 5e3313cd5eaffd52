basket cream thistle egg pepper; votes egg egg egg; won egg; trust 5 5 5; waits 0 0 0; full 4; debts -; sulks -
basket butterfly crag drum pond; votes butterfly crag butterfly; won butterfly; trust 3 7 3; waits 0 1 1; full 1; debts lion>snake; sulks goat
basket steak fish boot egg; votes steak egg egg; won egg; trust 3 7 3; waits 1 0 0; full 4; debts lion>snake; sulks -
basket box haystack roof hammock; votes hammock haystack hammock; won hammock; trust 3 10 3; waits 2 1 0; full 2; debts -; sulks -
basket steak boot cabbage mouse; votes mouse cabbage mouse; won mouse; trust 2 14 2; waits 3 2 0; full 4; debts snake>lion snake>lion; sulks goat
basket butterfly yarn drum flute; votes butterfly drum flute; won butterfly; trust 0 14 2; waits 0 3 1; full 1; debts snake>lion snake>lion; sulks goat
basket cream cabbage thistle mouse; votes - cabbage cabbage; won cabbage; trust 0 14 2; waits 1 0 0; full 3; debts snake>lion snake>lion; sulks -
basket cave haystack hammock urn; votes cave hammock urn; won cave; trust 0 12 2; waits 0 1 1; full 1; debts snake>lion snake>lion; sulks goat snake
basket fish cream boot egg; votes cream - -; won cream; trust 0 12 2; waits 0 2 2; full 2; debts snake>lion snake>lion; sulks -
basket yarn crag drum flute; votes drum - flute; won flute; trust 0 12 2; waits 1 3 0; full 1; debts snake>lion snake>lion; sulks -
basket cream thistle egg mouse; votes thistle thistle egg; won thistle; trust 0 11 1; waits 0 0 1; full 2; debts snake>lion snake>lion; sulks snake
basket box roof hammock urn; votes box hammock box; won box; trust 0 14 1; waits 0 1 2; full 0; debts snake>lion; sulks -
basket steak cabbage mouse pepper; votes cabbage cabbage mouse; won cabbage; trust 2 14 1; waits 1 0 3; full 2; debts snake>lion goat>lion; sulks -
basket butterfly crag pond flute; votes - crag flute; won flute; trust 2 14 1; waits 2 1 0; full 1; debts snake>lion goat>lion; sulks -
basket steak thistle egg pepper; votes steak pepper steak; won steak; trust 0 17 0; waits 0 2 1; full 4; debts goat>lion; sulks goat
basket cave haystack roof hammock; votes cave cave roof; won cave; trust 3 15 0; waits 0 3 2; full 2; debts -; sulks goat snake
basket cream boot mouse pepper; votes cream - -; won cream; trust 3 15 0; waits 0 4 3; full 3; debts -; sulks -
basket butterfly yarn drum flute; votes - drum flute; won drum; trust 3 15 0; waits 1 0 4; full 1; debts -; sulks snake
basket fish cream boot mouse; votes cream boot mouse; won mouse; trust 3 15 0; waits 2 1 0; full 3; debts -; sulks goat
basket cave haystack roof hammock; votes hammock haystack hammock; won hammock; trust 3 17 0; waits 3 2 0; full 1; debts snake>lion; sulks -
basket cream boot cabbage pepper; votes cream pepper cream; won cream; trust 2 20 0; waits 0 3 1; full 2; debts -; sulks goat
basket butterfly yarn drum flute; votes flute drum flute; won flute; trust 2 20 0; waits 1 4 0; full 1; debts snake>lion; sulks -
basket cream boot thistle mouse; votes mouse - mouse; won mouse; trust 2 20 0; waits 0 5 0; full 3; debts snake>lion; sulks -
basket box roof hammock urn; votes hammock roof hammock; won hammock; trust 2 20 0; waits 0 6 0; full 1; debts snake>lion; sulks -
basket cream boot cabbage pepper; votes cream cabbage cream; won cream; trust 1 20 0; waits 0 7 1; full 2; debts -; sulks goat
basket butterfly drum pond flute; votes pond drum pond; won pond; trust 1 20 0; waits 1 8 0; full 0; debts snake>lion snake>lion; sulks -
basket fish cream thistle egg; votes cream - egg; won cream; trust 1 20 0; waits 0 9 1; full 1; debts snake>lion snake>lion; sulks -
basket cave roof hammock urn; votes cave roof cave; won cave; trust 0 20 0; waits 0 10 2; full 0; debts snake>lion snake>lion lion>snake lion>snake; sulks goat
