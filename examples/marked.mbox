From ecf_bounces@nysd.uscourts.gov Tue Mar  5 10:00:00 2024
From: ecf_bounces@nysd.uscourts.gov
Subject: Activity in Case 1:24-cv-00101

Case Number: 1:24-cv-00101
Filing Sequence Number: 110
Document Number: 5
Docket Text: ORDER: (1) 1:24-cv-102 is consolidated into 1:24-cv-101; (2) the trial is put off.

From ecf_bounces@nysd.uscourts.gov Tue Mar  5 10:00:00 2024
From: ecf_bounces@nysd.uscourts.gov
Subject: Activity in Case 1:24-cv-00102

Case Number: 1:24-cv-00102
Filing Sequence Number: 110
Document Number: 5
Docket Text: ORDER: (1) 1:24-cv-102 is consolidated into 1:24-cv-101; (2) the trial is put off.
