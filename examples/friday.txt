# Friday's tournament, copied from the scorekeeper's pad in the order that it was written.
enter Ann Lee
enter Bo
enter Cy
enter Di
enter Eve
enter Flo
enter Gus

pair 1
match Ann Lee vs Bo
match Cy vs Di
match Eve vs Flo
bye Gus
result 1 Ann Lee 2-1 Bo
result 1 Cy 2-0 Di

pair 2  # Eve and Flo's slip is still on their table.
match Ann Lee vs Cy
match Gus vs Eve
match Bo vs Flo
bye Di
result 1 Eve 2-0 Flo

pair 2
match Ann Lee vs Gus
match Cy vs Eve
match Bo vs Di
bye Flo
result 2 Gus 2-0 Ann Lee
result 2 Bo 2-1 Di
reverse 1 Ann Lee vs Bo  # Bo won, and Ann agrees.
withdraw Di

pair 3
match Gus vs Bo
match Cy vs Flo
match Eve vs Ann Lee
result 2 Eve 2-1 Cy
result 3 Gus 1-1-1 Bo
result 3 Cy 2-1 Flo
result 3 Eve 2-0 Ann Lee
correct 1 Cy 2-1 Di
