# Two nodes, with room for four records each.
node north 4
node south 4

# Each record has a name, the node that it's sent to, and its identifiers.
add hamlet-1603  north oclc:100
add hamlet-folio north oclc:100
add amleto       south sbn:55
add emma         south oclc:200
settle

# A cataloger finds that Amleto is a translation of Hamlet.
correct amleto sbn:55 oclc:100
settle
search amleto
