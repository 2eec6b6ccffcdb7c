job,from,to
Resleeper the cutting,4m 00ch,4m 30ch
Renew the drains,3m 20ch,3m 60ch 11yd
Cut back the trees,4m 60ch,5m 10ch
Relay the quarry line,5m 00ch in Cutting,0m 30ch in Quarry
