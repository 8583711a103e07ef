student_id,section_id
ann,alg-2
bo,alg-1
cy,alg-2
-,bio-1
