Dear 한미경,

Thank you for the records of 동파, and for your help with the new register of 해솔 한씨. We would be grateful for your advice on 2 points. Every name stands as you wrote it. The brackets show whose entry is meant, and its id.

1. 종원(鍾元) [your e4]
This may be the same person as 종원(鍾元) [서파 w3], but the date of birth is 1823 in your records and 1825 in theirs. We have kept them apart for now. Could you tell us whether they are one person?

2. 순이 [your e9]
For generation 5, the association's table has 렬(烈) as the last syllable or 희(熙) as the last syllable. Families have many good reasons to choose another name, and it stays as you wrote it. Would you kindly confirm that it is as you intend?

With respect and thanks,
The compilers of the register
