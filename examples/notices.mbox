From ecf_bounces@nysd.uscourts.gov Tue Mar  5 10:00:00 2024
From: ecf_bounces@nysd.uscourts.gov
Date: Tue, 05 Mar 2024 10:00:00 -0500
Subject: Activity in Case 1:24-cv-00101

Case Number: 1:24-cv-00101
Filing Sequence Number: 110
Document Number: 5
Docket Text: ORDER: Cases 1:24-cv-102 and 1:24-cv-103 are consolidated into lead case 1:24-cv-101.

From ecf_bounces@nysd.uscourts.gov Tue Mar  5 10:00:00 2024
From: ecf_bounces@nysd.uscourts.gov
Date: Tue, 05 Mar 2024 10:00:00 -0500
Subject: Activity in Case 1:24-cv-00102

Case Number: 1:24-cv-00102
Filing Sequence Number: 110
Document Number: 5
Docket Text: ORDER: Cases 1:24-cv-102 and 1:24-cv-103 are consolidated into lead case 1:24-cv-101.

From ecf_bounces@nysd.uscourts.gov Sat Mar  2 10:00:00 2024
From: ecf_bounces@nysd.uscourts.gov
Date: Sat, 02 Mar 2024 10:00:00 -0500
Subject: Activity in Case 1:24-cv-00102

Case Number: 1:24-cv-00102
Filing Sequence Number: 104
Document Number: 1
Docket Text: MOTION to Consolidate this case with 1:24-cv-101.

From ecf_bounces@nysd.uscourts.gov Tue Mar 12 10:00:00 2024
From: ecf_bounces@nysd.uscourts.gov
Date: Tue, 12 Mar 2024 10:00:00 -0500
Subject: Activity in Case 1:24-cv-00103

Case Number: 1:24-cv-00103
Filing Sequence Number: 125
Document Number: 6
Docket Text: ANSWER to the consolidated complaint.

From ecf_bounces@nysd.uscourts.gov Tue Mar 12 10:00:00 2024
From: ecf_bounces@nysd.uscourts.gov
Date: Tue, 12 Mar 2024 10:00:00 -0500
Subject: Activity in Case 1:24-cv-00101

Case Number: 1:24-cv-00101
Filing Sequence Number: 125
Document Number: 6
Docket Text: ANSWER to the consolidated complaint.

From ecf_bounces@nysd.uscourts.gov Wed Mar 20 10:00:00 2024
From: ecf_bounces@nysd.uscourts.gov
Date: Wed, 20 Mar 2024 10:00:00 -0500
Subject: Activity in Case 1:24-cv-00103

Case Number: 1:24-cv-00103
Filing Sequence Number: 140
Document Number: 8
Docket Text: ORDER: This case is severed from 1:24-cv-101.

From ecf_bounces@nysd.uscourts.gov Fri Mar 15 10:00:00 2024
From: ecf_bounces@nysd.uscourts.gov
Date: Fri, 15 Mar 2024 10:00:00 -0500
Subject: Activity in Case 1:24-cv-00101

Case Number: 1:24-cv-00101
Filing Sequence Number: 131
Document Number: 7
Docket Text: Case reassigned to Judge Ann Lee.

From ecf_bounces@nysd.uscourts.gov Tue Mar 26 10:00:00 2024
From: ecf_bounces@nysd.uscourts.gov
Date: Tue, 26 Mar 2024 10:00:00 -0500
Subject: Activity in Case 1:24-cv-00103

Case Number: 1:24-cv-00103
Filing Sequence Number: 152
Document Number: 9
Docket Text: ORDER: This case is severed from 1:24-cv-101.

