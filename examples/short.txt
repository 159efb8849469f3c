enter Ann
enter Bo
enter Cy
enter Di
pair 1
match Ann vs Bo
match Cy vs Di
result 1 Ann 2-0 Bo  # Bo really won this.
result 1 Cy 2-1 Di
pair 2
match Ann vs Cy
match Bo vs Di
result 2 Cy 2-0 Ann
result 2 Bo 2-1 Di
reverse 1 Ann vs Bo  # The mistake is found.
