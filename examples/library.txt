# Three index nodes, and how many records each has room for.
node north 6
node south 4
node annex 3

# Two catalogs' editions of Hamlet, with nothing in common yet.
add hamlet-1603   north oclc:100
add hamlet-folio  north oclc:100 lccn:7
add hamlet-arden  north lccn:7
add amleto        south sbn:55
add emma-1816     annex oclc:200
add emma-penguin  annex oclc:200
add emma-norton   annex oclc:200 isbn:393
settle

# The translation turns out to be a Hamlet. It's the smaller group, so it moves, crash or no crash.
correct amleto sbn:55 oclc:100
wait 30
crash north 200
settle

# A mistyped ISBN makes a cookbook an edition of Emma. The annex is full, so the larger group moves.
add cookbook south isbn:393
settle

# A cataloger notices.
correct cookbook isbn:339
