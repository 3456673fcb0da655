# court | sequence | document | action | note
nysd | 110 | 5 | join 1:24-cv-102 to 1:24-cv-101 | clause 1
