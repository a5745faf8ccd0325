parcel,status,farm
101,protected,
102,protected,
103,protected,
201,applicant,Miller Farm
202,applicant,Corner Orchard
203,applicant,Stoltz Dairy
204,applicant,Stoltz Dairy
205,applicant,Twin Fields
