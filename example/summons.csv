badge,name
101,Ada Okafor
102,Ben Lindqvist
103,Carla Reyes
104,Dev Patel
105,Elif Kaya
106,Frank Moreau
107,Grace Chen
108,Hugo Silva
