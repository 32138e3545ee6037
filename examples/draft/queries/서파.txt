Dear 한동석,

Thank you for the records of 서파, and for your help with the new register of 해솔 한씨. We would be grateful for your advice on 3 points. Every name stands as you wrote it. The brackets show whose entry is meant, and its id.

1. 종원(鍾元) [your w3]
This may be the same person as 종원(鍾元) [동파 e4], but the date of birth is 1825 in your records and 1823 in theirs. We have kept them apart for now. Could you tell us whether they are one person?

2. 상호(相浩) [your w5]
Your entry gives generation 5, and counting from the founder we reach 4. The same difference carries down to 준희(俊熙) [your w6]. Could you check whether we have missed an ancestor or an adoption, or counted one too many?

3. 민수 [your w7]
We could not trace this line back to the founder, so we have not yet been able to count its generations. Could you give us this person's parent, or fuller dates? The name is shared by 민수(民洙) [동파 e5], but we never join two people on a name alone.

With respect and thanks,
The compilers of the register
