# The engine controller rounds down to whole kilometers, and the airbag never answers.
window 1577836800 1798761600

module cluster 5000 40
1672531200 912004
1704067200 1180458

module engine 5000 120
1704067260 1180450
1735689600 1431870

module airbag 300 60000
