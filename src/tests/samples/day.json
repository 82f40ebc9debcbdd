{"setup":{"counters":["documents","documents","clerk","clerk","signing"],"max_overtakes":2},"events":[{"time":"2027-01-07T23:37:11.494672Z","action":{"issue":"walk_in"}},{"time":"2027-01-07T23:37:11.496446Z","action":{"issue":"walk_in"}},{"time":"2027-01-07T23:37:11.497560Z","action":{"issue":"appointment"}},{"time":"2027-01-07T23:37:11.498480Z","action":{"issue":"walk_in"}},{"time":"2027-01-07T23:37:13.700190Z","action":{"finish":0}},{"time":"2027-01-07T23:37:13.855159Z","action":{"miss":1}},{"time":"2027-01-07T23:37:14.010583Z","action":{"hold":2}},{"time":"2027-01-07T23:37:14.324242Z","action":{"repeat_call":1}},{"time":"2027-01-07T23:37:14.479985Z","action":{"come_back":2}},{"time":"2027-01-07T23:37:14.636486Z","action":{"open_or_close":4}}]}
