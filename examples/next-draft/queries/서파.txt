Dear 한동석,

Thank you for the records of 서파, and for your help with the new register of 해솔 한씨. We have no questions about them.

With respect and thanks,
The compilers of the register
