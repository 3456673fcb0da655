# court | docket number | title
nysd | 1:24-cv-00101 | Alder v. Acme
nysd | 1:24-cv-00102 | Birch v. Acme
nysd | 1:24-cv-00103 | Cole v. Acme
