applicant,junction
Sharma,School
Iyer,Temple
Khan,Garden
D'Souza,Well
Patel,Well
Singh,Bank
Das,Colony
