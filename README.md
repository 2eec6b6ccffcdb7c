# chainage

Measures a railway in miles and chains, allowing for the gaps and repeats that rebuilt curves have
left in its numbering.
