Gran's wedding

Gran married {Tom Byrne = tom} at St. Anne's in 1920 {gran married tom in 1920}.
She was about thirty, and thought to be on the shelf
{gran aged about thirty at the wedding}. My mother, {Nora Byrne = nora}, was
born two years later {nora born two years after gran's wedding}
{nora daughter of gran and tom}.

John called his own girl {Mary Walsh = cousin-mary} too, which has muddled
everyone since {john father of cousin-mary}. She always said that her father
was born in 1897 {john born 1897}.
