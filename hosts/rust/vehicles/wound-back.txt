# The cluster was wound back early in 2025, and the body controller never answers.
window 1577836800 1798761600

module cluster 5000 40
1672531200 912004
1704067200 1180450
1751328000 905127

module engine 5000 120
1672617600 912410
1735689600 1431876

module body 300 60000
1751414400 12
