# Two ways to resist an antibiotic. The better one takes two genes, and each is useless alone.
genes pump enzyme activator fast pigment

100 always
 -3 pump
 -4 enzyme
 -2 activator
 +4 fast

environment clean            # Pigment makes no difference here, so the top is a plateau.

environment antibiotic
-40 always
+12 pump                     # The pump throws some of the drug out.
+35 enzyme and activator     # The enzyme destroys the drug, once it's activated.
-20 pump and enzyme          # The pump throws the enzyme out too.
 -6 fast                     # The drug kills cells as they divide.
 +1 pigment
