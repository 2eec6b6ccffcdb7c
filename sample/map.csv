section,from,to,follows,leaves,note
Riverside,0m 00ch,3m 40ch,,,
Cutting,3m 46ch,5m 20ch,Riverside,,curve eased
Deviation,5m 00ch,8m 00ch,Cutting,,
Quarry,0m 00ch,1m 30ch,,4m 10ch in Cutting,
